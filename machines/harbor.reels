# The Harbor: five reels of 32 symbols and 30 prizes, with holds and nudges.

reel  crown shell wheel gull ship shell fish crab anchor gull fish crab fish wheel crab ship fish shell crab anchor shell crab ship shell gull fish wheel pearl wheel anchor pearl gull
reel  crown crab shell crab anchor shell wheel shell fish crab wheel gull anchor fish crab wheel ship gull ship crab gull fish pearl shell wheel fish gull anchor shell fish ship pearl
reel  crown fish gull crab ship fish anchor fish crab gull fish crab pearl gull shell fish wheel crab anchor wheel shell ship wheel shell gull anchor shell pearl crab wheel shell ship
reel  crown wheel anchor pearl gull shell gull crab gull ship fish crab wheel fish crab anchor shell wheel ship fish crab ship fish anchor shell wheel gull fish crab shell pearl shell
reel  crown gull shell fish ship crab pearl anchor wheel anchor shell fish crab fish crab wheel pearl shell gull shell anchor shell crab gull fish gull ship wheel ship crab fish wheel

prize 5000  crown  crown  crown  crown  crown
prize  500  crown  crown  crown  crown  *
prize  100  crown  crown  crown  *      *
prize 1000  pearl  pearl  pearl  pearl  pearl
prize  150  pearl  pearl  pearl  pearl  *
prize   40  pearl  pearl  pearl  *      *
prize  400  ship   ship   ship   ship   ship
prize   60  ship   ship   ship   ship   *
prize   20  ship   ship   ship   *      *
prize  300  anchor anchor anchor anchor anchor
prize   50  anchor anchor anchor anchor *
prize   15  anchor anchor anchor *      *
prize  150  wheel  wheel  wheel  wheel  wheel
prize   30  wheel  wheel  wheel  wheel  *
prize   10  wheel  wheel  wheel  *      *
prize  120  gull   gull   gull   gull   gull
prize   25  gull   gull   gull   gull   *
prize    8  gull   gull   gull   *      *
prize   75  crab   crab   crab   crab   crab
prize   15  crab   crab   crab   crab   *
prize    5  crab   crab   crab   *      *
prize   60  fish   fish   fish   fish   fish
prize   12  fish   fish   fish   fish   *
prize    4  fish   fish   fish   *      *
prize   50  shell  shell  shell  shell  shell
prize   10  shell  shell  shell  shell  *
prize    4  shell  shell  shell  *      *
prize  500  crown|pearl crown|pearl crown|pearl crown|pearl crown|pearl
prize    2  shell  shell  *      *      *
prize    1  shell  *      *      *      *

hold   25%  3
nudge  10%  3
