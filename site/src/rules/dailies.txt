FIRS-ROLL-MITE-RISK-BIDE
TINS-SAGE-BACK-SAKE-TOLD
PAIL-SPUD-PAWN-GOWN-LADS
BROW-CHAP-CHOP-DROP-SHOW
BEAM-REED-TEAL-TEAS-LEEK
PROP-BLOW-SLAT-SNOB-BREW
NUTS-PODS-SEWS-BUNS-LESS
FEND-LILY-WALL-MEET-SEED
PEAS-SUET-GUNK-MOCK-TICK
REDO-RITE-OATS-FITS-FISH
SAKE-RAKE-DOLE-RATE-BITE
SILL-MILK-TILT-POLO-WILL
HAIR-BALL-PAID-KALE-MAIN
WEAK-MEAT-FLAT-VIAL-LEAP
BURY-LEST-BUST-BALE-RUMP
POPE-SOLE-LUTE-CARP-MOMS
FOLK-CORE-LOAF-WOES-GLAD
CAMP-WARY-TARP-WASP-HARE
SUET-REEK-SEER-BLED-NEED
CANE-WISE-FAZE-WARD-DATE
MART-HOPS-BANE-TALK-TALE
MEND-YOLK-FORD-HIND-NONE
RUED-DARE-NEAT-YARN-HERB
THEM-WHEY-FLUE-LOIN-WREN
DARN-DOWN-TART-CART-EARS
CAVE-GALA-MALT-LAME-MACE
MASS-MOAN-LOFT-VAST-PORT
SULK-JUNK-RUNG-FISH-SANK
RULE-SINS-BASS-TOES-BOBS
DAMP-PULP-GUNK-CUED-HUTS
BROW-MEAD-SWIM-SCAM-FEND
BEAK-BEAN-RENT-BRAY-MEAT
SPUN-CLAM-SLIP-FLAT-SLAM
GOUT-COAX-WEAN-MEAL-SEAL
HEAD-CLAP-SOLD-GOAD-LOIN
WAIL-ROLE-TAME-NODE-LAMB
GREY-CRAB-MOOS-POUR-BOOT
SANE-FIST-RAYS-HACK-KALE
POTS-JAMS-JABS-HOBS-HUMS
CURD-RARE-DOSE-LANE-CONE
FORT-COSY-MIST-POUT-ZEST
RIGS-AIRS-WARS-DIPS-PIES
REED-FOAL-LEAF-LAID-LOAN
FURS-SIPS-HIPS-FISH-JOTS
LESS-KITS-CUES-CARP-PAGE
HALL-HALT-TILL-ROLL-NULL
LINK-MILK-SITS-SANG-WINK
BAWL-PERT-WEPT-BELT-BEEF
LANE-GILT-PACE-DINE-BEET
BARE-PARK-PATH-SALT-HERB
SOIL-DOSE-COOL-PIKE-BELL
CHOP-SEES-HEAL-JERK-JEEP
DUAL-FEEL-ZEAL-PEAK-VEAL
SAGS-BALL-SAGE-CAVE-BASK
BEND-FIND-NEED-VENT-LEAF
SPAT-THEE-SHUN-COIN-SPUD
MICE-WARM-SOLE-FIGS-DIRE
PEAS-ELMS-FIVE-BIAS-FIRS
MILD-KALE-DENT-SLAM-DEAF
REAR-HEAR-NEWT-TEAL-PEAR
HARE-SAWS-PAYS-OARS-BATS
LETS-OATS-NAPS-LAMP-RAPS
DIES-RITE-JAMS-PIGS-RIBS
MORE-GAME-SURE-FILM-BITE
FONT-RISE-SAKE-MITE-VILE
SKIS-DREW-FLUE-SEED-SUET
HIPS-LOGS-HOPS-SAGS-NABS
MAZE-WANE-NICE-SAGE-MAKE
PREY-CLAM-SPAT-SLOW-CLAY
POSE-CONE-MULE-NOOK-SOLE
HUMS-TEAR-EATS-DENS-BEAN
PENT-CARE-SING-VINE-FISH
SOWS-YAMS-FIGS-FEND-VICE
FAST-PAST-MOST-TART-PELT
LOAF-GOWN-LOAD-BOAT-DOWN
LENS-MEAT-RAFT-BENT-SETS
SINK-ROOT-GUNS-HUNK-BUCK
LIES-WHEY-DEEM-FOES-BEAM
CORN-READ-WAIL-MAID-HAIR
YOLK-LOSE-GANG-FAME-POLE
SHOT-SPIT-SPAS-SEAT-TEAS
WARN-HIRE-CARD-CARP-MARK
OATS-FISH-CASH-RAMS-BASS
FOWL-COAL-BOOK-DOOR-HOOF
TILE-AIRS-GAME-DING-MICE
MINK-RAKE-HARE-SOCK-LADY
GIGS-SIDE-MALE-YAMS-HONE
LEAD-BEEN-BEAR-PEAR-TEAL
LEEK-WEAN-BEER-REEK-RUED
SEAR-SLIP-SNAP-SLAW-QUIT
BITS-CANE-SAPS-FIRS-PIES
BARN-MASK-EARS-BACK-COLA
LOIN-SAGE-ROBS-LASS-JAYS
TUNA-MINE-JEST-TUBS-BUCK
SEED-KIND-LOAD-MEND-MEAD
CULL-DEAN-PEAK-MEAL-VEAL
HEAL-REED-PEAS-HERS-TEAK
LAIN-WAKE-CAME-PANT-LARD
DEAF-FLAX-SLIT-SEEM-BLED
GOLD-MILK-FIND-POPE-COOP
PILE-WINE-CUTS-BRAN-BEET
ROLL-PAVE-POLE-BILE-PIPE
LEAF-DEAL-PECK-ZEAL-TELL
JABS-BASE-TAPS-JAMS-RUBS
CARE-SALT-DUET-MARS-CAST
WARS-TOPS-BOWS-TUNA-LAWS
BARE-YOLK-RACK-FEND-BENT
CUBS-SUNK-TICK-DILL-FADS
FLIP-FEED-SEED-NEED-REED
HOPS-FATS-FIRS-PAWS-OATS
LAKE-LASH-FISH-FAST-VAST
BASS-KITS-PANG-MATS-LARD
WART-MALT-BAKE-PEST-VATS
FLAN-CHIC-STEW-CLAN-GOAD
CHOP-REAP-SWAT-POUR-LOOM
RAZE-MARE-NAME-MACE-SAKE
PULP-LULL-FOOD-DULL-NULL
COTS-TOES-PODS-DIGS-BOYS
SNOT-SPUD-STUB-CHIP-STUN
PORK-MITE-WARE-FARE-CULL
PEWS-ZEST-ROTS-TOPS-FIGS
VARY-TUGS-DENS-DENT-LEAF
RICE-WILD-LILT-LINT-LIFT
SKID-SKIS-SHIN-SUET-SPAT
FEAT-DILL-DULL-BEAK-GEAR
RACE-DAMP-CAMP-GATE-PIKE
HOPS-TONS-BYTE-EATS-BUDS
CURD-SKEW-SEES-FOES-STUB
BUNS-INKS-ROVE-ROWS-PINT
DEAD-VEAL-HEAL-BEAM-BEEN
DYES-WEED-SEED-KEEL-DEEM
CAKE-LAME-BALD-CAFE-RACK
RUMP-LAMP-JARS-DALE-HARP
PUNS-WAXY-BALM-SAKE-BANE
PICK-DARN-BOOT-TORE-DUCK
CORN-HERB-SALT-HEAD-WINE
TOUR-SOUP-YOUR-FOUL-POUT
BLOC-FLOG-STEW-BLOB-SNOW
STAR-FLAN-SLAB-CLAD-MEAT
HAIR-WAKE-BARK-LARD-DAZE
TACK-CARP-DARE-OATS-WARM
MINT-SUET-TIED-PIPE-HARE
PEST-RIND-BEAN-RIFE-WEPT
TIME-SAGE-TAKE-GAME-DAMP
SCAN-SHIN-SPUD-SOOT-SHUT
PALE-BAND-PODS-SANG-FANS
HEAD-FINE-COLD-LEAF-BEND
CANE-HULL-WARP-CURD-PORT
DILL-POPS-SING-TUNE-RULE
BIBS-RARE-MILL-PORK-WORM
MAGE-CARD-MODE-WADE-HARE
BEAD-BENT-BOAR-BEEF-DEAN
FLAN-TRAP-CRAB-PRAY-CLAD
FORD-CORN-CURT-MOOT-SIRE
DING-MIRE-HERB-JIVE-PENS
FILE-DIRT-TANS-TUBA-TART
BREW-HUGS-JAMS-SAGS-SEEP
RIGS-FIGS-LOGS-FITS-RODE
READ-REAP-DEAD-SUET-CUES
PINK-MIND-MALT-RUST-CAST
FISH-RIPS-RISE-DECK-KINK
HAMS-WOKE-TUBS-RAMS-MARE
MINK-WINS-DIGS-ZEST-HANG
SONS-LAID-TACK-SALT-GAME
SAFE-BALD-FARE-CAKE-FAKE
LEAF-HERB-MOAT-FEAT-MEAT
PIGS-MOSS-MOBS-PODS-RAYS
FLAT-GOAL-BELT-PEAR-MEAL
DUES-SUES-PEEL-CURD-SLOW
STEW-WOES-SOAP-DEEP-SEWS
MATE-BOBS-BEET-LEFT-TEAS
RUMP-RUBS-PUBS-HOGS-BUGS
COPE-WARD-WAND-TART-WARN
MAZE-SOLD-SOLO-WORE-ROLL
PINE-MILK-BALM-BIDS-GAME
LOGS-OATS-CUTS-SEES-HERS
MILL-COVE-WIFE-HARE-TONS
YOLK-FOIL-WORM-CORE-FUNK
LEEK-MEEK-PEER-SEEP-REED
HOOT-HOSE-COSY-POPE-PORT
HISS-TIES-BITS-RIBS-MOPS
POLE-CAVE-RUDE-ROLL-COST
GLOW-COOL-SNOW-CLAM-PROW
SEAS-JARS-PODS-CUBS-TANK
SHIN-SPIT-DUET-PLUM-LAIR
FLEX-FLAN-FLAT-FLAP-BREW
LEAP-READ-HELP-BEAN-LEEK
AILS-ORES-WILY-WILL-MILK
FINS-DICE-RIND-PANT-HIPS
DEFY-HUGS-TENS-HERB-PENT
CART-TUNA-FIVE-RIGS-TUBE
SKEW-CHIP-CHIN-SMOG-KNEE
BILE-WIDE-DILL-TALE-BITE
PAST-NEST-POST-VALE-SALT
FISH-WISP-CASH-WEST-DASH
COOK-GOOD-ROOT-FOLK-MOAN
PORT-FIST-TOUT-RAFT-LARD
PEGS-SOWN-KELP-GOON-THEN
YAMS-DINT-CUTS-SUMO-PADS
PATS-PITS-RIND-ZING-DING
RASH-MATH-BURY-MALT-MUSH
FEAR-BEAK-PEAR-FOAM-SCAR
SPAM-BEGS-VEAL-BEAN-HEAR
PUTS-GELS-DUDS-JAMS-TUGS
WEEP-TICK-TACT-MACE-MINK
PEAS-OWLS-PODS-RICE-BIAS
SOLE-DOTE-COME-NOSE-CORE
PALM-VANE-BOLD-VALE-DATE
RISE-WICK-MINT-MILK-PIPE
LEAD-DEAR-HUMP-HAMS-FEED
PARE-FATS-BUOY-FUSS-OATS
NIPS-TUGS-CURD-DUDS-LEGS
BUNS-MELD-TART-LONE-FEND
FLAX-CLAD-FLAT-SLOW-FLAP
MIST-DISH-FISH-PEST-SOOT
TAKE-CAFE-COMA-SAGE-LAMB
BEET-PANT-BOND-WEPT-COLA
JURY-FURY-FIGS-RUSH-CORN
CHOW-TOOT-LOOK-BREW-LOAD
TILL-MORE-MEAD-DUSK-PINE
NULL-LULL-JUMP-ROLL-PULL
PEAL-STAR-MEAT-BEAN-VEAL
RODS-PATS-BUNS-PIGS-SITS
OUST-MUSE-BUOY-MARK-DUCK
FINS-TUNA-LOVE-WIRE-HIDE
GOLD-TOAD-POST-ROOF-LOIN
YARD-ROAM-HOOP-FOWL-SOUL
TALE-SALT-HALL-BAKE-RAKE
NIPS-MASS-SINS-HOPS-TOPS
HARE-LACE-MATE-VALE-FADS
FLAN-CHAP-REAM-SLAM-BLOB
FLAX-FLEW-ROAD-PLEA-WEEK
JAMS-PING-TOSS-PANT-MUMS
TROT-CHOP-SOAP-LOOT-JEEP
CULL-HULL-COLT-DILL-VOLE
GAME-FILE-TALK-KALE-WALL
WHIP-SEAM-SWAN-CLAP-SLAW
MATE-DALE-GALE-PEWS-PORK
BATS-BONE-OATS-INKS-PASS
LADS-TANK-WINK-LARD-MEND
SUET-HEEL-HOBS-LOSS-REDO
BILE-MILK-SILL-RINK-OINK
MAPS-LARK-YARN-TART-DART
NICK-PIKE-LINK-PYRE-LIFE
MULL-TALL-LOVE-SALT-HOLD
WORM-CARD-MOLD-YOLK-BALL
WARS-SUIT-LEEK-RUED-CURL
REAL-ROLL-PACE-HARK-RAIL
PAST-WIMP-MIST-LAST-MINT
CLAN-TRAY-GOAD-CLAM-SLAM
DAZE-GAVE-MARE-MILK-MANY
LURE-SUNG-SINS-DOME-BONE
LAYS-SAWN-HAMS-GIGS-FEES
GILT-BAGS-DINE-FISH-WADS
HOOP-SNOT-SHIP-SUET-POUR
GEEK-HEAD-MEET-BEET-BEEN
FLAP-ROOT-SHOO-SOOT-SLOB
PANE-SALT-NOTE-MILE-DOTE
WIRE-DART-TUNA-DIVE-LIFE
DEAN-CLAP-SLAW-CLOT-FLAN
RIFF-PORT-LENT-JOLT-GIST
CASH-GAPS-TUNE-RIBS-NAGS
THEM-WHEY-TEAM-TERM-WREN
PLUS-SMUG-SWIM-CLAM-SLUM
CUTS-HOPS-BUGS-EATS-SUMS
FLAX-CLAD-HEAT-FLOG-PLOT
DORM-BEER-TOWS-BEAR-DIMS
PECK-RAKE-HARE-COSY-CORD
TASK-GENT-HAMS-RIFT-RUFF
NERD-HEED-MEAD-HERB-FEND
STAY-SPUD-SLAP-SPIN-STUN
MOST-BOSS-JARS-TOSS-RIBS
WARE-DAMP-DAWN-SALE-BASS
HERS-CARP-WORE-PERK-GASP
WORN-PORK-CURB-WEEP-FOLK
PEEL-LENS-HOES-STEW-HEAP
SLAY-CLAN-CLAM-PLOT-SLOB
MASH-YANK-MATS-WASH-RASH
OURS-OARS-CABS-BATH-YAMS
LASS-JAYS-BOYS-LOIN-SAPS
MEAT-PART-WEAR-BEND-HEMP
HELP-TOES-BEET-MUMS-HERE
WOLF-BIND-SOLE-WELL-YOLK
HUGS-BUTS-BASS-HATS-JETS
CAKE-ROMP-LUMP-CAGE-DUMP
LAMB-SAME-BANG-MALL-SAFE
WHAT-COMA-CHAT-THAW-CLAM
MINT-LIME-NUTS-TINE-ZONE
REEK-MEAL-GAME-WIND-SEND
MUSE-ROOT-TUCK-MICE-ROPE
SEEN-SUED-SEED-CUTS-REEF
TART-SACK-SICK-GAWK-DARK
DONE-MOVE-CORN-MILE-TIDE
ZEST-RUBS-PANS-NETS-VETS
PEAS-REAR-LEAF-TRAM-HAIR
TAUT-RICH-TILL-MACE-CAKE
BEAT-LEEK-SEER-GREY-PIPS
LOAF-BEND-BEAD-LOAM-DEAN
MEAN-HEAT-MILK-SEAM-MEAT
THIN-TORE-FORK-LOIN-CORD
CASE-HULL-MATE-CURD-HALO
HUMS-BEEF-HAMS-TEND-DEBT
BATS-PODS-MALT-PACK-HOBS
WEEP-SHOE-KNIT-FLED-CHOP
MAID-WARD-LARD-BARD-CURT
SUNG-GUYS-MOWS-BUNS-PUNS
CORN-CARE-FIRS-WAVE-BARS
TALK-TOIL-YOLK-MAIL-TOAD
ROOT-LAIN-MOON-PORT-ZOOS
SITE-CURE-RUBS-PALE-MASH
LENS-SEED-SAWS-SPIN-HUGS
PEAS-LADS-WETS-JETS-LETS
LOST-WEST-GUSH-JEST-BEET
DIET-LARK-SUET-DUST-PUCK
DIMS-LAKE-PINE-FISH-LIME
NUNS-SOLE-BODY-FEND-FOND
SKIN-COOL-LEAN-THAT-LOAF
SEAM-POTS-FLAN-SPUN-BRAT
SEND-BEAN-MEAT-PELT-BEAT
KALE-VASE-MACE-WINE-PACE
BIKE-MINT-LIVE-KINK-DICE
PIES-DUCT-QUIT-DUEL-JUST
PARE-SOLO-WORD-DOSE-YOLK
GILT-ROOT-LINK-LESS-TIFF
ARIA-BAIT-CRAB-TEAS-TRIP
SAGE-FAKE-LANE-RAGE-SALT
COMB-RAKE-WAVY-CAKE-PAVE
TOYS-COGS-BOWS-HOPS-MOON
SHUT-PAID-SKIT-SKIM-SLAW
SCAM-SNOB-SOUP-SWAM-SHUN
DEAD-FLAX-YEAR-SPUR-TEES
REEF-MUMS-BEES-DOUR-VEAL
WELT-MEAL-BEST-LENT-BENT
SAYS-PIGS-ZAPS-SAGE-MAPS
CAKE-EASE-JETS-CASH-BABE
PAWS-HALT-YELL-SALT-CALF
CORN-AKIN-SKIS-SPIT-FLIP
POUT-PENS-BOYS-MIST-JAMS
RAGS-CABS-DUCK-DATE-MOOS
STAG-SPAM-SLAM-SLAW-BOAR
GUTS-HUBS-BUGS-HAGS-TUNA
SOWS-RODE-BONE-WOVE-LORE
LICE-PIPE-MINT-VINE-ROLL
PELT-LARK-LICK-CARP-FORM
HEAD-DEEP-TILE-LEEK-LEAN
HOLE-LACK-MOOD-YOLK-WARM
POKE-POSY-ZEST-HOOT-POSE
PULL-CULL-PEEL-MILE-FULL
CRAB-SLID-FLAP-CHAP-FLAW
FATS-HOPS-GANG-SOWS-PANG
TURF-BARE-PORE-THAN-CORN
TOIL-CORK-GOOF-SOUP-CHIP
HUNK-SOLD-COLA-BELL-CHAR
SAID-PLUM-SKIP-SLUM-SLIT
LOGS-HUGS-TEAS-LUGS-PAWS
DILL-DOTS-HOPE-MOPE-ROVE
LAMB-WISE-BEST-RUSE-LISP
POKE-HYPE-PIKE-LARK-RAPS
WORM-WASH-LAME-FISH-BUSH
PETS-MARS-YAMS-EASE-JIGS
SLAT-STAR-SEAS-SPUD-SEAR
BASE-BOND-RANK-BASS-BODY
CELL-SILT-MINT-GOLD-TILT
PLOT-SLAM-STEW-STOP-DEER
LOWS-MASS-SEED-BOGS-HUES
HOST-GLUM-HEAR-ROOT-POET
VETS-SIPS-JAMS-CITE-FURY
PEGS-TIPS-TEES-PIES-GAPS
FLAK-CLAW-CLAY-SLAB-CHOP
NAGS-FANS-BITS-WIGS-RIBS
CARD-LACK-WORK-BATS-CARP
RASP-WINE-TAME-RIFE-PALE
FOAL-SOLO-WOOF-LEAF-WOOS
STEW-TEAK-CRIB-ZEAL-TRIO
BEER-LOTS-HENS-LENS-FEES
CAGE-LARD-RATE-MARE-LAKE
TINE-SING-RIND-MEND-BOLD
TUNA-FORE-PUNK-LOSE-FINE
SOLE-LIME-POSE-HOLD-LETS
SWAM-WOOD-CLAW-FLAN-SNAP
PUNY-RUNS-VIBE-TAIL-PEAS
MINE-MAZE-MILE-MERE-CAKE
WAYS-JAMS-SAGS-RIMS-GIGS
STOP-DEER-DEEM-KELP-GEEK
YAKS-RARE-OATS-WARD-FUSS
DAMP-MUMS-MIME-YAMS-FIND
VOLE-PANS-AIDE-DIRT-ROLL
STEW-CUES-FLAT-PUTS-BEER
WARS-BOSS-WAGS-GAGS-SAGE
VATS-PALS-BARK-VASE-BASS
MELD-BOAT-TOLD-YOLK-GOAT
FLEE-HERS-DEAD-SEEN-HERB
GIFT-PINT-RILE-RAPT-SALT
CHOP-MOON-LOOK-ROUT-TILL
CRAB-FLAW-SELL-BEND-FEAR
RAID-WASP-LORD-WARY-LARD
BEAD-PEAK-NEAR-LOAF-DEAR
HARE-MATE-LAWS-GAPE-RITE
PODS-PAYS-TOSS-COGS-DOSE
MINK-MIND-BEAN-PILL-FIRE
DOGS-FOES-PORE-HOPS-ZEAL
WELD-JOLT-FILE-MALT-YOLK
PEEK-DEED-LEEK-REEF-SEES
MASH-CASH-GIST-NOSY-FAST
JUMP-RICE-LICE-SAME-CANE
GENE-MEAL-BEAD-VENT-TUNE
WASH-FISH-RAMS-GASH-SAKE
SAWS-JAMS-MATS-HOED-RAKE
LOAF-FORM-DEEP-YARD-BOOM
WEEP-PEEL-SEEN-PEEP-DOER
DYED-TEES-RIPS-PIES-VIED
FLAG-SLOW-CHAP-PLOT-CLAM
HILL-PULP-HULL-CURD-GOOF
PIPS-KEEL-BEES-BEEF-TEST
COIL-CAST-FOOL-TOLD-SOUP
PODS-HOME-RAMP-AIRS-LAPS
MUCK-PEAS-NECK-DUCK-PEEK
TART-MARE-PORT-EARS-CAME
TARP-MAST-WARE-CURE-LARD
FEED-SEWN-SILL-YELP-KELP
BRAN-PEAL-LOAF-HEAT-VEER
TANS-DIED-HOPS-SIPS-ARCS
SNOT-TOIL-CHIC-SUET-CHOP
SLEW-SLAW-SPED-FLAX-CLAD
RIND-PINK-FINS-ZIPS-PEWS
ERRS-MODE-MASS-MACE-DART
LISP-VILE-SASH-MINT-WISE
MOAN-SEEP-BEER-SPAS-PEAK
TOTE-JOLT-YAMS-CAKE-DARE
CURT-BARK-COOK-VOLE-YOLK
FOLD-HOLD-HOED-COLA-BALE
HOLE-RUSE-DALE-RICE-ROLL
CALL-HALF-KALE-BOLD-PALM
LEAF-JEST-HEAR-REEK-PERT
MAIL-SEAT-HILT-MAGE-TART
LARD-SOCK-FOOL-LOAN-MOON
NAPE-NUTS-RIBS-BEGS-SONS
CANE-PAGE-SALT-SAFE-SANK
REED-CUED-NEED-SEEK-HERB
SORT-MASS-PORT-WORD-VAST
HOOP-CORD-COMA-MEAD-TOLD
SAID-RACK-HARE-PENS-HANG
RING-BALD-JUNK-FISH-KINK
PIPS-HAZE-DUNK-CARP-RIGS
BEAD-TEAS-LEAF-LEAD-WEAN
HORN-CORE-SOLE-PORE-BASE
CAKE-NABS-TART-CANE-MATS
FOUR-BEER-TOES-ZOOS-MOWS
MACE-OARS-PIKE-MALT-HERO
DENT-YAMS-CABS-LUMP-PADS
BOYS-BEEF-FISH-LAYS-PUTS
HEAT-WEAR-PEAS-HEAD-HELP
PORT-LOUT-GLUE-FOOT-BOUT
DUCK-PICK-TACK-TINS-ROCK
SILT-BALL-CAVE-DATE-FILE
GEMS-FINE-PIES-PODS-DIGS
SOBS-NUTS-AILS-SEWS-PIPE
GENT-LEAP-CRAB-FRAY-GOAT
MARK-DARK-CARP-DAFT-PACK
TEES-BUNS-TIDY-BANS-LIES
WILL-DILL-PINE-FARM-MILL
WAGE-LIME-DART-SAFE-PANE
PUNK-MASH-CASH-BEET-BASS
BEAM-JOIN-WEAR-TEAS-HEMP
OILY-PODS-FIGS-TIDE-HISS
BUYS-GUTS-RUMS-NUTS-SUBS
BEER-WELD-HERB-REEF-WEED
CLAM-SKIP-GLUM-SLID-SWIG
HOLE-TUNA-RODE-WAVE-DOVE
WIPE-CORN-MODE-DAME-BIDE
DEAN-HEAL-PROW-PERM-PEAS
PANG-FURS-SEAR-WITS-RIBS
FOWL-PAIL-HAIR-JOWL-JAIL
WISP-RUMP-DISH-BUMP-LIMO
KICK-WINE-KIND-MITT-LUCK
HOPS-TOTS-LOAD-WOOS-MOPE
SALT-TAIL-CURD-PULL-GULP
WAVY-RANG-GENT-PETS-BUNS
SUIT-CART-SUET-HUSK-JUGS
SAVE-LAKE-TAPE-FAME-LAMB
CLIP-SPIT-CHIP-SWAT-FLAX
GRAM-CRAB-GLAD-TRIM-DRAG
TOIL-LOAF-BOWL-FOAL-HOLD
MILD-HERB-HERD-FEUD-RATE
BOLT-HOME-GOLD-YOLK-MUTT
LACE-PIKE-MATE-FISH-TORE
PEAK-BEAN-SEEK-BEAD-LEAF
LICE-WILL-WINE-TIRE-GILL
SWAP-SPED-SUET-SLIM-FLIP
GANG-RANT-SAND-PORK-CANE
ROCK-SCAR-SOUP-ROAM-BLIP
FIST-WIDE-KISS-PETS-LIME
FIGS-SUNK-LOGS-SENT-MEAN
MIND-RIND-FOND-VINE-LINT
PEAT-SECT-MEAD-PEEK-WELT
TEAR-PEAR-TEAS-SWAB-BRAN
FINE-MACE-FAKE-GATE-LURE
FEND-DEAD-LEEK-BRED-HOED
HOOD-COOP-NECK-LOOP-BEAN
NOOK-HARE-WOOF-COME-LEAD
MULL-GOLD-GULP-DILL-HILL
SHOP-CLAM-STOP-CROP-BLIP
LABS-EARS-CUBS-YAMS-VANS
SORE-CURD-TUNA-TUGS-TINE
SAGE-CAVE-BANG-BULL-WENT
GOOD-TOME-POOL-MOAN-LOAF
ZOOS-YOLK-SOOT-DYES-BOON
RUGS-RUST-BUNS-RUNE-SUMS
MAPS-FAME-KALE-CATS-GAME
PLOP-FLAN-CLAY-PLOW-SHOT
PLUM-TEAS-TEAM-SWAN-SPUD
JAWS-LAZE-WINE-RANK-WARD
HEAP-FOOD-HARE-WARM-RACK
MAZE-YAMS-HARM-CUED-OAFS
PASS-LABS-JABS-HAMS-WARS
LONE-COVE-CORN-MARE-PORT
MILK-TINY-DINE-PIPS-MIME
SOLE-MODE-WARP-LASS-MARK
ROLL-WOOS-POLL-DOSE-SIPS
CODE-FOND-HOOP-PORK-MARS
PATS-TACT-HERB-FORM-SITS
PETS-VOWS-PODS-ROWS-WADS
LOAN-MEAN-BRAN-HEAT-WEAR
BUNK-BONY-MASK-BASS-MINE
NUTS-DUDS-HUBS-BAYS-COGS
LEEK-LARD-WIRE-SACK-WARN
BABE-NOOK-TOOT-BOOK-LOAF
MAGE-COLA-LAME-PARK-BOGS
OATS-MATS-HITS-OPTS-WAYS
SHIP-SNAP-FLAX-FLIP-FLOG
BEEF-WEED-FEEL-HERB-DEED
DARK-RUBS-CURD-CURL-TUGS
PORK-RARE-MAPS-PEAR-HARD
COLD-SPUD-BEEN-SEWN-DUES
RITE-FINE-COPS-LIVE-BEET
LORD-BARB-LARD-BANE-CARP
CLAM-GREY-PRAM-CRAB-DRAG
PARK-BARD-BURY-DATE-BORN
BAYS-HARE-RICE-FAME-PADS
RANK-YAKS-WAVE-PANE-CAKE
HOOF-SAWS-GIST-BASS-CARS
SORT-WINE-SLOB-TAIL-ROOM
ROOT-TOUR-LOFT-TOUT-PORT
NEAR-TEAL-STAY-SOAR-BEER
CATS-PIES-CENT-PANG-TANS
FLAN-PLOP-CLAD-CYAN-CLUE
HOPS-GUTS-COWS-LOBS-DAME
BLEW-SHED-ATOP-TEEM-SPUD
BELL-CULT-ROLL-VIAL-SUED
RACE-CURD-LARD-CARP-WARD
DEAR-BEEF-DOER-DIED-PEEL
LACE-LIKE-TIME-WINE-DUCK
DOUR-SOUR-FEAR-CHOP-SPAN
LANE-WAKE-VATS-SAGE-SOBS
FISH-BASE-MALT-RUST-KILT
OOPS-PAWS-GAME-TOES-BOON
PRAY-PROM-PRIM-CRAB-PLOP
RULE-RICE-VIBE-FULL-MILE
DALE-FAZE-CAFE-RATE-MACE
HAMS-LOTS-ROPE-BASS-JAWS
TENS-MOPS-BOYS-RIPE-JAMS
CARD-FINE-MELD-RIND-MAIN
BITS-DAWN-ZIPS-RIBS-GENT
GALE-DAME-CAKE-CAPE-ZAPS
CARP-MALE-WARS-HARP-SIRE
THEY-CORN-CHIP-CHIN-THUD
BEAD-SLAM-GERM-PEAR-HEAL
HONE-DUNE-BOBS-MACE-TOTS
VINE-PODS-MARS-RIPE-ZOOM
FILM-LAME-PARK-HOME-YOLK
WIRE-MITE-WINS-HOPE-WINE
GLAD-CHAT-MEAT-BOAT-COAL
BEAN-SWAM-SLIM-SWAB-SNOB
COWS-HALL-FOWL-MASS-HOWL
FEEL-CHOP-REAR-TEAK-TELL
COUP-JOIN-CHIP-FOIL-MOON
LOTS-RODE-WILT-CURD-HINT
ROBE-FORE-SOLE-VOLE-TOTE
JUGS-YAMS-DADS-YAKS-SAGS
VEST-BEAT-PEAS-RUNS-LENT
WORE-MADE-LAND-FADE-SALT
CAPS-DIET-MOSS-LAYS-RIBS
BONY-SILT-FOOD-PORK-MOLD
BOBS-HUMP-TONE-ZAPS-PIES
SLAT-SEEM-SLAW-SCAN-SLAY
NOSE-COZY-COLA-ROSY-POSY
BUSH-MITE-NICK-RICE-RIPE
NUTS-CUPS-BUTS-MILE-PASS
LOWS-MATS-MINT-DASH-CONS
MOOD-PAID-LARD-HOED-YULE
BURP-SOBS-JUGS-YAMS-DUNG
BEAR-LOAF-ROAM-BEAK-REAP
BREW-PROW-PROM-PREP-CHEF
HEAR-DEEM-DIED-DOER-STEW
PITS-REAL-PEAS-FANS-SLAT
BONE-PINE-SOAK-HUSK-MOCK
LAMB-WIMP-LOVE-MIST-DISH
LOST-MOON-BEER-WORD-HONK
SEAT-SWAM-SLAW-SPAM-SOAP
NAPE-DALE-KALE-PACE-CASE
MEAD-VEAL-READ-BRAY-LEAF
LASS-YAPS-PODS-FIBS-MOPS
PUTT-TART-RAKE-MAZE-FADE
PILE-RIOT-FITS-RICE-WORK
TINY-RASP-CURD-CORE-FIVE
GILL-RILE-MILL-ROLL-PIKE
CRAM-SLIT-FLAP-FLAX-CLAY
CUBS-JARS-NIPS-LABS-HAMS
SOUP-DROP-TOOK-PORK-LOCK
SEEN-KEEP-VEAL-GREW-GRAY
DOUR-TART-MARE-GERM-FORK
YAMS-DINE-PIPS-JAWS-AWAY
STIR-STAB-CLAM-CLAW-CLAP
PEEL-FEES-MEAT-MEEK-BELT
GEEK-BEET-REEK-SEAT-THEN
SEEP-BEEF-DIES-PEST-CUES
MEAN-LARD-PEGS-PEAL-MINT
SOLE-SUED-WILT-BENT-NEED
SLIP-SUET-CLAD-LOIN-PROP
FARE-TART-MORE-PARE-WOVE
LOSS-LESS-HOPS-BAWL-MOWS
OUTS-BUGS-PUBS-CURD-CATS
BLUE-PLUM-LOUT-TOUT-FLEX
SLAM-ROAM-MELD-TEAS-FEET
SKIT-SLAW-SEND-QUIT-OUST
DIRE-MUST-OURS-SORT-SALT
JEST-ZEST-GUST-FELL-BEST
MILK-POKE-PIKE-TILT-DILL
ZAPS-SIDE-FINS-DIPS-RIBS
HIVE-GAME-RIFE-WIPE-MINE
LENS-FELT-RAPT-HEAR-MEAT
MEEK-CUBS-MEAD-BEER-HEEL
WARE-MAIN-RICE-LAZY-BAKE
SHUT-SLOG-SHOE-SPOT-CHOP
WITS-BUNS-CUTS-BATS-FADE
PASS-BASS-CAGE-SAKE-ROBS
BEET-HENS-CAPS-LUGS-BAGS
BANS-HOPE-PADS-HAZY-PORT
GONE-HOED-GAME-TIES-CABS
HOLD-SUIT-LEAP-HUES-CURD
CLAW-SEED-SHOW-SLAW-PLOW
FOWL-LOWS-BOSS-COBS-MOMS
MIST-WIND-TINE-RICE-MATE
KALE-SING-DINT-MINK-RIND
BASH-RUMP-JAMS-HUGS-RIBS
FLIP-MEAN-ROAR-PEAS-BOLT
MIME-MEAT-COME-KITE-CULL
TICK-LOOK-DUCK-NECK-DOCK
LEND-LEST-VEND-BEAN-BALD
GOAL-NORM-LOAF-LEAN-GOAD
RIPS-MISS-TEAS-DIES-YAPS
SOOT-CHOP-SLIM-WHOA-SHOW
ROLE-MOOT-SILO-COLA-YOLK
RUDE-BONY-PORK-HARD-TAME
MUGS-RUMP-YAMS-LUMP-HUMS
SOBS-DOGS-HOPS-JOTS-LAGS
NOSE-FAZE-HARE-CAVE-MODE
WILD-MINT-SILT-PENS-PAST
MOST-ZOOM-BEAN-HOLD-MEAD
FIGS-ROTS-BITE-FISH-LIDS
GILL-HOOF-MULE-PONY-SOLE
LIME-WAKE-MATE-FATE-WAGE
PREP-DEEP-KELP-KEEP-WENT
BAGS-CURD-WINS-BARD-RANG
CAFE-MALE-WOVE-GAME-LORD
HUBS-BOYS-TUNA-HUES-RILE
FELL-BAND-MALT-VATS-SAKE
TEAS-WEEK-WHEY-TREE-HEAT
SOUR-YOUR-SOUP-DOOM-POOL
DEEM-KEEN-BEEF-BENT-SEEP
CHIP-SLOT-SOAR-SLID-BLIP
RAYS-FIGS-WARP-PANE-BAGS
GILL-RAIN-SELL-MULL-ROLL
MEAL-LEAK-PEWS-CLAM-HEED
BINS-MAZE-RIFF-WIRY-FISH
SLOW-SHOO-CLAY-SHOW-CHOP
BEAT-TRAM-PEAR-SEAM-WEAK
COVE-PODS-CAME-CANE-ROSY
HARE-PANS-DIMS-RIDE-LADS
MILL-YOLK-COOK-HOLY-BOOK
MUSE-HOSE-MALT-BEAM-DOZE
ACTS-KISS-WINS-JAMS-RAPS
MACE-BITE-BIDE-BABE-FAKE
SHOP-SUIT-BLIP-CHIP-SLOG
COLA-DEAL-HOLD-PEAL-BEAK
LEAP-HEAR-RUIN-FEAT-VEAL
HENS-PUGS-MEEK-PETS-BASS
COAL-TOIL-DILL-MOON-POSE
GENT-FORD-HIVE-SAME-CORN
BASH-BALE-PACE-BALD-DATE
HOED-HOPS-DOES-TOTS-FEET
WERE-DIRT-LARD-WARY-TARP
PEAR-SCAR-SPIT-DOUR-SLAW
OATS-FANS-MALT-CASE-BARB
FIGS-WARS-TORE-NOON-FARM
VAST-DILL-WARE-GANG-TALC
BILE-VICE-BITE-HIKE-LIME
CORN-FORK-BANE-FORM-HORN
SKIN-SPAS-CHIP-SCAM-SLIP
TINE-NAME-DAZE-BASS-SALE
PEEL-DUDS-DUST-DULL-PEST
PORT-BEER-ZEST-KEPT-REEL
MAIL-SWIM-SCUM-BREW-LARD
MACE-TAKE-MALL-FADE-SAKE
TUNE-TUNA-CUBS-JOBS-BUGS
PEAR-DEED-NEAT-VEAL-PERK
SELL-PEAS-TEAR-REED-TRAM
LOFT-ROOT-SORT-POUR-WOES
MAID-VILE-SAGE-BASK-LINT
CHAT-BARE-SKIP-MAIN-LOIN
CLUE-SWAT-PLUM-GLUE-SLUM
PETS-TEEN-SEEM-SEEP-BEEF
BREW-SEER-SUET-SEED-SPUD
STEW-WEED-FEAT-BEET-REEF
DARK-HAZE-LOOK-TUCK-CARP
SPEW-FLAX-POUT-BLUE-SLED
JAWS-DUCK-JEST-FAST-HINT
TART-WARD-WORD-BARE-DALE
ZEST-PORT-CYST-CAST-BELT
LAKE-COVE-SOLE-POSE-TAME
DIPS-REDS-RUSE-RIBS-NOTE
WAYS-BILE-HOPS-SAGS-FIGS
RICE-GILL-PINK-RIND-MUST
SOON-TONS-ROOF-PAWN-BEAN
HENS-NEWS-HUMS-YEWS-PEAS
NOSE-GONE-BONE-WOVE-POSH
WEEP-BEER-REED-KEEN-TEAS
DEFT-MALE-TART-BALE-FORT
TANS-HOBS-CUES-BOWS-PODS
SHIP-ITEM-SLAW-SLUG-SPAN
CORE-PORT-MEAD-LAIN-WOOF
READ-FEEL-SEED-NEED-TEES
TEEN-DEER-FELT-BEEF-SEEN
NETS-GELS-BEDS-PUTS-RUMP
JOWL-SOUP-FOOL-FOAL-LOIN
JUTS-GUNS-DUES-BEER-SPAT
TOOT-FLOP-TRIP-CHOP-GROW
GRAB-BEAN-FEAT-DEAR-GLUM
SNUG-PLUM-SLUG-SNUB-SCAR
PROW-DRAW-DRAB-BREW-FLED
TUBE-HUES-TUNA-MOBS-JUGS
BIDS-SAGS-WAYS-MACE-PANS
BITE-MODE-SOLD-PULP-MILD
HOLY-MANE-PINS-DENT-RIND
HOOF-FOIL-MOWN-CARP-WORN
BALE-DARE-SALT-GAME-TALE
CHOP-PLOY-GRAM-PROM-PLOW
MILL-GALA-GULF-VEAL-GILL
LOOP-GOUT-PORT-COLA-TOOT
TORE-KILO-HALT-LIME-DONE
PURE-LAKE-EATS-BONE-FIVE
FEET-BEEF-PIES-POUR-PROP
SEAR-SETS-BEES-KITS-PEAS
WAVE-CAVE-SAGS-WARE-LAMB
SAKE-LACK-CAGE-SALT-WOKE
RATS-BUNS-PENT-RUDE-HUMS
VEAL-ROAM-HERD-TEES-TIPS
TEAS-YEAR-DIAL-SUET-WALL
DOME-MULL-PATS-WARP-CURD
HARE-MARE-MITE-WAGE-DARK
FELT-FLAT-BEER-HEAT-REST
FOOL-PORT-HOUR-DOUR-SOUP
RODE-YAMS-TOTS-WEBS-OATS
JIVE-PACK-WARM-LARK-TART
WADE-MIST-PULP-MASH-WISE
SOFA-CITE-GUSH-RIDE-WINE
WAKE-CAKE-BARD-CAGE-WIDE
GAME-FARE-DALE-KALE-SANG
PINT-CENT-VEAL-PEAS-BUST
FIGS-DIES-SUNS-NAGS-FATS
ROOT-BAND-LOOT-TOAD-MOWN
GOAD-LOOM-TOSS-SOUP-ROOM
GRID-PROP-BAIL-GRAY-LOIN
GUNS-GUYS-SUMS-NUTS-RUNG
RICE-PIPS-PINE-LICE-VOLE
WARS-PAWS-YAMS-FAWN-SAYS
DILL-GILT-FILL-MAUL-COOL
BUGS-LENT-HEEL-BEER-DEEP
PORT-REEF-HECK-TEEM-LACK
FLIP-SKIP-WHOM-CORN-CROW
ARMS-JAMS-RIMS-AIDS-SIPS
OATS-WARE-WARY-DARK-TART
CHIP-SLIP-SKIS-SKIM-RAIN
POND-MUST-COST-COPY-FISH
ZAPS-BENT-DUNG-WENT-YAMS
SORE-SINK-MACE-HOPE-WILY
SPUD-SNOW-KNEE-SHOO-FORT
PORK-TURF-WORN-BORN-HORN
LOGS-COTS-TOPS-BOYS-NUTS
WILD-SELL-DUEL-VEAL-TILL
LIFT-HIDE-WIPE-AWRY-WINE
MAPS-LOGO-MOOD-PODS-TOYS
COAX-SOLD-GNAT-WEAR-LOIN
CHOW-PEEL-BEAT-FEET-WETS
SLAT-FLAP-FLAX-FLOG-PLOD
WAKE-KALE-CAVE-CAPE-CARP
ZEST-MEAT-PENS-WENT-GONE
HEAR-DEAL-LOST-BRAN-BEER
MACE-SIPS-ROSE-ROLE-PULL
SOUP-SLAB-LUGS-PETS-SWAM
COAL-COPE-ZOOM-RAID-CORN
HAMS-PUGS-MOMS-RAMS-JAMS
CLAP-CHAR-CHOP-COLT-THAN
RACY-TUCK-LACK-PEEP-DUCK
BLOT-RIOT-SLAW-SNOB-SHOP
FATE-HUGS-VANS-PODS-SETS
RACE-GENE-WENT-BEAN-LEGS
REED-REST-GOLD-OILY-KELP
BREW-DREW-PRAM-GLOW-GROW
TEAS-NEAR-PEAR-BEET-MEAL
WIFE-PING-MACE-MIRE-FINS
WARY-PORK-TOOL-WORE-FOLK
OATS-PALM-FIST-OARS-DATE
PULL-REAM-PEEL-MILL-BEEN
RIND-ZAPS-NUTS-SEES-JUGS
BOOM-SOON-MOON-BARK-CORN
FIRE-DARN-TART-MART-LAST
NIBS-FIRM-BITE-FIGS-RIMS
PACT-POSH-FISH-HASH-CASE
VIED-RUTS-TEAS-SENT-PIES
BITS-DIES-DISC-LASH-WINE
TOOT-YOLK-LIFT-POET-WOKE
COPS-HOPS-FOGS-TOYS-PODS
FEED-SUED-BREW-SPUD-SEED
ZOOS-ROAD-MOOT-LOAF-ROAR
SUET-DOER-SPIT-MUSH-PUSH
SONS-MILK-SACK-SOLD-HILT
LOIN-BLOB-WARM-MOWN-BOON
NIPS-JIGS-RAYS-LARD-KING
PRAM-CLAN-BRAG-PLAY-CLAM
HUTS-FURS-YAMS-BATS-CATS
RATE-HOPS-CARE-TAKE-HONE
ROBS-TUNA-SUMS-LUGS-DABS
WOOF-HOAX-SOUP-CHOP-CHIN
GONE-YOLK-FILL-BINS-DINE
PORK-CROW-PLOW-WHIM-SLOP
PODS-POST-PEST-PAYS-FAST
RACE-HARE-SAKE-PANE-CAPE
SOLE-DOTE-POLE-FOOT-CODE
MOAT-TALK-BOLD-VOLT-COLA
RUTS-SAWS-MASH-FATE-GETS
RUFF-FINE-MILK-LOOP-RIOT
SOOT-LIVE-PING-SOUP-SOFT
BASS-TOWS-BUTS-BETS-BOBS
MATS-DILL-MILE-WARE-TILE
POOL-FOWL-COOP-WOOD-TOUT
SEEM-DYED-VEND-BEAT-VEAL
EATS-JOTS-FIGS-DATA-BANS
MISS-SALT-PITS-LIFE-RILE
SPIN-LOAF-SKIN-SHOW-CLAM
RAKE-MATE-WADE-MOLE-SAKE
LIES-WINE-PING-HINT-TINT
TEAS-CUES-SEED-DUES-SPIT
COAT-NAIL-COLA-YOWL-TOIL
PURE-CURD-BALE-TORE-YUCK
GONE-TAPE-LAMB-FADE-TARP
COBS-LUGS-MINT-NEST-GASH
LEAF-BEAM-MEAL-DEAN-DIAL
WAKE-HARE-MACE-COVE-CAME
PIPE-BIDE-YAMS-RIPS-WIGS
SAWS-PODS-CATS-TOWN-DOES
PRAM-SLAY-HEAT-CHOP-SLAB
CHIP-SOUL-GOAD-LOIN-YOWL
MUCK-SAKE-BASS-WIND-NAPS
HOLD-HELD-GILD-MILK-FORD
LOST-NOTE-BEST-COST-PORT
LACE-MANY-SALT-MODE-PANE
BIDE-CARP-SIRE-LANE-TOTE
CAPS-COTS-SEES-TUNA-HOBS
DIGS-JAYS-LIMO-GUTS-RUMP
BORE-PACT-MAIL-PINK-RIND
FINE-TALE-RICE-DICE-RIFE
FADE-LAMP-DARE-LAMB-HUMP
FIBS-BAGS-NAGS-DIES-BUNS
COVE-PIKE-CANE-FOLD-ROLE
POEM-YOLK-FORK-CARE-WORM
KALE-CUED-CASH-FISH-MIST
WINE-SACK-MASS-EARS-DOWN
GREW-DREW-PROP-BROW-CHOP
JIVE-TIRE-RICE-HARE-VICE
ROWS-RIBS-DIET-RIDS-HAMS
CURT-COLA-SORE-WARN-CURL
FACE-ZAPS-TABS-SASH-BASS
LOIN-MARK-GAIN-GOAT-FOAL
SNOB-COUP-DRAG-BREW-STOW
SUET-SEAL-HEAL-BEEP-SEEP
YAMS-VATS-JUTS-CANS-VETS
BEAD-MOON-LOAF-GLAD-GOAL
CLAY-SPAT-SNAG-FLAX-SOAR
FUND-SOOT-WORD-POET-YOLK
DAMP-READ-PULL-RAMP-HAMS
DENT-PORT-BONE-FEES-SIFT
LAPS-PIES-DIPS-DIET-GIGS
SEED-GOES-PENS-TEEN-PEAS
WOOF-COLD-FOLD-HOPS-MILD
KALE-RIFE-PALE-BULL-MANY
DING-LOST-WINE-VILE-TIED
DART-JOLT-ROOT-ROOK-GLUE
RIFT-RAFT-DILL-LOGS-HUFF
SALT-GIST-HULL-LILT-SILT
KIDS-PODS-HOES-NODS-HOGS
PIES-AIMS-GUTS-WINS-WIGS
MILK-TUCK-PILL-GALL-POOL
HEAT-BEET-HOPS-THEM-YEAR
PELT-FUNK-PORK-HEED-HECK
BEGS-RIBS-WIND-WETS-LURK
BUMP-RUMS-HAMS-GUNS-RUTS
SEED-FEND-SPUD-SUIT-RUED
DATE-FADE-VASE-MAZE-RARE
KALE-BEAD-TAIL-CALL-TAKE
SIPS-BONE-CAVE-CARD-PORT
ROLE-PLOT-CAFE-SOLE-DIME
SITS-FISH-MUSK-LICE-WING
BALL-GALL-TILL-ROLL-MAIL
MALT-HARK-FAST-MIST-TUSK
DAFT-TART-BAKE-WAFT-HAWK
WELT-BEAM-HEAD-PEAS-VIAL
WILT-COLA-MEET-MART-BEEF
BAND-WINE-PANG-POUT-DIMS
CAVE-WARE-KICK-BONE-HILT
WAGS-OATS-PATS-BASS-SAYS
HURL-HUNT-CURD-CORD-DARE
MINT-RILE-HIDE-DIRE-LIME
FOOL-BOIL-DILL-COAT-SOIL
CUES-JAMS-LATE-CURE-PART
MEAN-RENT-DEEM-BEER-PREY
SOUP-WOOF-GOAD-CROW-PLOT
MACE-MANE-HAZE-DAZE-RAGS
COSY-TALK-CAST-EAST-MASH
CHIP-SLIP-BLOG-FLAW-SLAB
VEAL-SUES-REAR-LEAP-HEAT
FOWL-HOGS-NABS-CONS-YAPS
WARY-LOAM-LOAF-MALL-BIND
ROLL-RAGE-BURY-PALM-GAZE
TEND-BOND-SAND-RIND-BARD
HOLE-PORE-TONE-PORT-CAPE
BOUT-WARD-LARD-CARS-HOOD
SEAL-PIER-YELP-TEAS-TEEN
NOTE-DORM-DATE-BALE-MAKE
CURE-VANE-SANK-HERB-WAIF
MUCK-FISH-WANE-LEFT-CAST
TORN-WORM-CORN-BOOT-HORN
LENT-BRAN-BEAM-NEST-FEAT
HARE-MUSH-RAZE-LACK-MAZE
PART-SOOT-MAGE-MINE-KALE
BOWL-WELL-SOUP-COOK-TOLL
MAKE-BASS-SALT-MINK-SAIL
FLED-DUEL-DIAL-WAIL-MEAT
NEED-NERD-HEEL-SUET-SEES
HIRE-CARP-PARK-WARD-TARP
MANE-BABE-FAKE-TAPS-GAME
VETS-PUNK-PEAS-BEAM-SEEN
TIRE-HARE-ROLL-PITS-BILL
GOOF-WEPT-OILY-SILL-DILL
BEAR-MEET-SPUD-FEET-CORE
CORN-CORD-WORE-LOIN-LOAM
LIFE-RAKE-WAGE-DATE-BAKE
FAME-BARD-LAZE-DARN-CARP
TAME-TENS-HERB-RAPS-SEAS
DOLE-RUNS-RIFE-RICE-FISH
PEAS-SIFT-WOOS-GOWN-SOWN
HEAT-SPUR-LOAF-FOOD-DOOM
JAMS-DAMS-BARS-ZAPS-SAWS
SHOT-STEP-CHIP-ROOT-SLOT
SLIP-SHOP-SAID-FLAN-CLAM
PULL-BILE-GILT-DUES-MILK
CANE-BUNS-TOWS-HIPS-HOSE
WELT-MESS-CURD-TART-HALO
BAWL-DOOR-TOIL-SOUP-GOAD
CHOP-PEEP-PROP-CROW-PLOW
POOL-YOUR-FOOL-TILL-ROLL
HARE-VALE-SOLE-VINE-LAND
BEEF-GERM-FOES-DEEM-TANS
MASK-RAFT-FANS-SALE-KALE
WIRY-LORD-WART-RUMP-LEND
PORK-GUMS-LIKE-SAGS-PIPS
HEAD-HERB-HIDE-NEED-HEED
ROLE-NAPE-RIDE-PIKE-ROTE
JAMS-GAPS-NIBS-CONS-TONS
TOLL-FOWL-WOOL-COLT-GOUT
GOAL-COLA-SCAR-GOAT-REAL
SOLE-DUDE-SOLO-WAKE-PULP
NOON-TACK-HARK-LEEK-SANK
PLOD-CHOP-BLOW-BLOB-CROW
HIRE-HELD-REED-LEAD-HARE
LOST-WORN-GOAD-CURE-CORN
LOAF-HEAR-PENT-TEAL-WEAR
BEND-KALE-NAPS-GUNK-BANK
MAIL-TWIN-HONE-PAIN-LOIN
WIRE-HURT-BARE-PORK-HOGS
FINS-CONE-RICE-DINE-WINE
LOTS-BUNS-SETS-LENT-BATS
HUTS-YAMS-WART-HUGS-JAWS
WIDE-SAVE-TACK-PIKE-SAKE
LIED-EYED-KIDS-RIBS-SUET
TAIL-ROLL-HAZE-BUCK-HALL
YOLK-SILO-BIND-COLA-MOON
LEAK-MOAN-MEAL-DEAN-LOIN
VEAL-BEAN-DEAL-MELD-MEET
LEEK-BARK-BARD-FAZE-LARD
MARS-FISH-GUST-PITS-HISS
