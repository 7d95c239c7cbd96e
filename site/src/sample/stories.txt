the thesis | worry
2012-02-06 Bought a box file and wrote THESIS on the spine, which felt like most of the work.
2012-12-04 Thesis before breakfast, thesis after supper, and then I dreamed that the thesis had a face.
2013-06-21 The thesis is bound in green, and turns out to be just the height to prop the window open.

the footnotes | worry | the thesis
2012-11-12 Dr. Amis wonders, gently, whether my footnotes are meant to be longer than the pages.
2012-12-01 My footnotes have begun to need footnotes, and I am fond of those footnotes too.
2012-12-19 Cut ninety footnotes, and nobody will ever know they lived.

the viva | worry | the thesis
2013-04-29 A brown envelope: the viva is fixed for the end of next month.
2013-05-17 Viva, viva, viva: an odd word for something that I don’t expect to survive.
2013-05-31 The viva took two hours, and I am told that at one point I laughed.

the heron | delight
2012-03-18 There is a heron at the weir who stands like a man waiting for an apology.
2012-04-22 The heron caught an eel, and the eel very nearly caught the heron.
2012-06-02 No heron for a week now, so I suppose the apology came.

the tooth | worry
2012-08-09 Something in a back tooth objected to a plum.
2012-08-21 I am a tooth with a woman attached, and the tooth does the talking.
2012-09-03 The tooth came home with me in a little bag, looking far too small to have done it.

Tomas | person
2013-03-09 A man called Tomas took my umbrella by mistake, and ran three streets to bring it back.
2014-05-24 Tomas humming, Tomas burning the toast, Tomas asleep on my arm so that I can’t write straight.
2015-02-14 Posted Tomas his books, and kept the umbrella.

Lisbon | delight | Tomas
2013-08-25 He has an aunt in Lisbon with a spare room, and he said so twice.
2013-09-14 Lisbon is all stairs and sardines, and I would like to be from Lisbon.
2013-10-02 Shook the last of Lisbon out of my shoes.

the ring | delight | Tomas
2014-05-10 Looking for stamps in his desk, I found a ring, and put it back exactly.
2014-05-28 I am not thinking about the ring, nor the box of the ring, nor the size of the ring.
2014-06-19 The ring was his grandmother’s, and he is only minding it for a cousin.

Toronto | worry | Tomas
2014-10-20 They have offered him three years in Toronto, and he told me while draining the pasta.
2014-12-06 We say Toronto, or we carefully don’t say Toronto.
2015-01-17 It is minus eleven in Toronto, and I must stop looking that up.

the mouse | worry
2013-12-28 Either I have a mouse or the oats are letting themselves out.
2014-01-19 Mouse four, Nell nil, and the mouse had the cheese as well.
2014-02-11 Drove the mouse to a nice hedge, and missed him by teatime.

Middlemarch | delight
2014-07-06 Began Middlemarch for the third time, with a better chair.
2014-08-10 Missed my stop for Middlemarch, then missed it coming back, for Middlemarch.
2014-09-15 Finished Middlemarch on the stairs, and sat on there until it was dark.

the insomnia | worry
2015-01-26 The doctor calls it insomnia, as though it were a place that I had chosen to visit.
2015-03-08 Insomnia at two, insomnia at three, and a blackbird at four.
2015-05-19 Slept nine hours, and the insomnia left without a note.

the bees | delight
2015-05-09 Mrs. Okafor is giving up her bees, and somehow I have said yes.
2016-05-22 Bees in the lilac, bees in my sleeve, and the whole garden one long note of bees.
2017-09-10 The bees went to the school today, and I told them first, as you are supposed to.

the queen | worry | the bees
2015-07-25 Went through every frame twice, and couldn’t find the queen.
2015-08-08 No queen, no eggs, and no idea how one advertises for a queen.
2015-08-24 There she was, the queen, strolling about as if I were the one who had been missing.

the swarm | worry | the bees
2016-04-30 They are hanging off the hive in a beard, and the book says swarm.
2016-05-20 A swarm like brown smoke, and then the swarm in the vicar’s pear tree!
2016-06-14 The swarm has settled in its new box, and the vicar is speaking to me again.

the honey | delight | the bees
2016-08-06 Lifted the lid, and smelled honey before I saw it.
2016-08-28 Honey on the taps, honey on the stairs, and thirty-one jars of honey.
2016-10-02 Gave away the last of the honey but one, which I’m keeping to look through.

the sourdough | delight
2015-10-17 Priya has given me a jar of grey paste, and says that it is sourdough and has a name.
2015-11-29 A sourdough with holes in it, like a real sourdough!
2016-01-23 Found the sourdough at the back of the fridge, and we agreed to part.

the boiler | worry
2017-03-06 The boiler has started knocking, quite politely so far.
2017-03-26 Three men have now looked at the boiler, and the boiler has looked back.
2017-04-18 The new boiler makes no sound at all, and I don’t trust it.

Dad | person
2016-11-13 Dad stopped halfway up Castle Hill to admire a view that he has never liked.
2017-10-08 Dad awake, Dad asleep, Dad asking if I had remembered to eat.
2018-04-01 Caught myself whistling through my teeth like Dad, and didn’t stop.

the scan | worry | Dad
2017-01-16 They want to do a scan, only to rule things out.
2017-02-03 No word of the scan, and no other word in my head but scan.
2017-02-21 She turned the screen so that we could see the scan, and he said what a clever machine it was.

the hospice | worry | Dad
2017-09-14 The hospice has a fig tree, and he has already told them how to prune it.
2017-10-11 Hospice, home, hospice.
2017-10-29 Took a cake to the hospice, and came away with his slippers.

the clocks | delight | Dad
2017-12-16 He left eleven clocks, and no two of them agree.
2018-01-14 Wound the clocks, oiled the clocks, and sat among the clocks until they had all had their say.
2018-02-18 I have kept two of the clocks, the slow one and the fast one, and I live in between.

the cello | delight
2018-03-10 There was a cello in the charity shop, leaning in a corner like somebody’s uncle.
2018-11-11 For four whole bars the cello sounded like a cello.
2018-12-29 Played the cello with the window open, and let the street think what it liked.

the recital | worry | the cello
2018-10-28 Miss Lindqvist has put me down for the recital, between two children of eight.
2018-11-17 Recital nerves, recital shoes, and a recital spot on my chin.
2018-12-02 The recital is over, and one of the children told me that I had tried very hard.

Pickle | person
2018-05-12 A thin ginger cat came in with the washing, and I am certainly not calling him Pickle.
2018-06-09 Pickle on the bed, Pickle in the sink, Pickle on this page.
2018-07-22 Pickle is really called Sir Humphrey, and has been dining at four houses.
