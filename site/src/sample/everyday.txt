Rain before seven, and fine by eleven.
Walked to the library the long way round.
Soup again.
The bus was late, and so was I.
A good sky this evening, all pink at the edges.
Did the ironing with the radio on.
Work was slow, and the afternoon slower.
Bought apples, string and a stamp.
Woke early and lay listening to the pipes.
Burnt the rice.
Somebody next door is learning to hammer.
Lost a glove, and found a different one.
Tea at the kitchen table, with the door open.
Meant to answer letters, and had a bath instead.
The market had nothing but leeks.
Wind from the east, and everyone cross.
Changed the sheets and felt like a new woman.
A long meeting about a short memo.
Sat in the park until my feet were cold.
Eggs for supper, eaten standing up.
Watered the geranium, which is past caring.
The moon was up before I got home.
Mended my blue coat, badly.
Ran into an old teacher, who called me by my sister’s name.
Swept the yard and put the bins out.
An early night, or so I intend.
The river was high and the colour of gravy.
Did half of the crossword, in pen.
Forgot the milk.
A quiet day, and I was glad of it.
Paid the gas bill with a bad grace.
Cycled as far as the second bridge.
