# The Orchard: three reels of 20 symbols, with holds and nudges.

reel  seven lemon cherry plum  orange bell  lemon  cherry bar    orange  plum  lemon  cherry bell   orange lemon  bar    plum   cherry orange
reel  seven plum  lemon  bell  cherry lemon orange bar    plum   lemon   bell  orange cherry plum   lemon  bar    orange cherry plum   orange
reel  seven lemon orange plum  bell   lemon cherry orange plum   bar     lemon bell   orange plum   lemon  cherry bell   orange plum   lemon

prize 200  seven      seven      seven
prize  50  bar        bar        bar
prize  25  bar|seven  bar|seven  bar|seven
prize  20  bell       bell       bell
prize  15  cherry     cherry     cherry
prize  10  plum       plum       plum
prize   8  orange     orange     orange
prize   6  lemon      lemon      lemon
prize   4  cherry     cherry     *
prize   1  cherry     *          *

hold   20%  2  # After a loss, sometimes let the player hold up to two reels.
nudge   4%  2  # When a spin lands on a loss, sometimes give up to two nudges.
hopper 250
