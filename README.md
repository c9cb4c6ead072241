# Find That Old Photo

All a father remembers is that the picture was taken in winter, after the move and before the dog arrived. This page searches his family's 5,763 made-up photos by memories like those. It runs in the browser, with no server.

- **Say what you half remember:** seasons, before, around or after a landmark, who is or isn't in the picture, the time of day, and places. The timeline has a lane for the dates that each memory leaves.
- **Say what's in the picture:** a thing such as a snowman, how many are in it, and whether it's indoors. Each choice shows how many photos it would leave.
- **Name any occasion** to make it a landmark. *Turning points* suggests some, and *Jog my memory* asks what's in the picture, and then "before or after this?" until few photos are left.
- **Open a photo** to see why it fits, its whole occasion with the bursts unfolded, and what came before and after.
- **Press a heart** to collect a likely picture. Memories, landmarks and the collection are kept in the browser.
- **Chase Dad's memory.** The hazy picture at the top is in the library. Find it, and he'll think of another.

It's written in Stet, whose pages are experimental, and has been tried only in Chromium. It needs Node 22.15 or later.

    stet run --watch    # serves the page
    stet prove          # proves the claims
    stet test           # runs the tests, some of them in Chromium; --scripts adds those in test/
    stet release        # writes the site to site/dist

## The rules

The proofs cover only the rules in site/src/rules. These are only tested, for every rule below:

- The page itself: that each button uses the right rule with the right input, and all that the page draws, counts and puts into words.
- That the family's photos have unique ids, and that a moment is turned into the right date.

What a rule requires of the page, such as that an opened photo is in the library, is checked at run time wherever it isn't proved. The look of the scenes and of the things' small pictures was checked by eye.

**Every photo belongs to exactly one occasion.** A new occasion starts after a pause of over 4 hours (30 hours when the family is staying away), or a journey of over 10 km. Photos at one place that are up to 3 seconds apart fold into a stack. Scanned prints are grouped only with prints of the same range and place.

- Proved: occasions and stacks neither lose nor repeat a photo. They're cut at those pauses and between places that aren't near, and nowhere else. A print is never joined to a dated photo. The occasions are oldest first.
- Only tested: which places are near (within 10 km), which count as away, and which photos count as prints.

**Filtering never changes the grouping.** The library is grouped once, as the page opens.

- Proved: a search leaves an occasion with the same stacks, and only hides photos in them. The occasions that it lists are the library's own, and each has a photo that fits. Their stacks hold every photo that fits, once.
- Only tested: that a search keeps the occasions in order.

**A print stays in whenever any part of its range could fit.** One moment has to fit all the memories together. So a print from January to November 2016 isn't "in winter, after the move" of that August.

- Proved: a photo is kept exactly when its people, place and thing suit every memory, and some moment in its range fits them all. Forgetting a memory never loses a photo. A photo that's kept would still be kept if its date were vaguer.
- Proved: which months make a season, and which photos each kind of memory keeps, including the 60 days of "around".
- Proved: the reason given for an opened photo agrees with the search. The photo "fits everything" just when its whole range does. If only part of a print's range fits, the reason has exactly those dates and times of day. For a photo that's out, it names every memory that rules it out alone, and no other.

**Contradictory memories are named when they leave no possible dates.** A person or a place leaves only the dates from its first photo to its last, so "with Biscuit" contradicts "before the dog arrived". The flat in August 2016 is a contradiction too, though the family still lived there. Contradictions are named, a sentence for each, until the memories left unnamed could all be right. No memory is in two of them, so one that shares a memory with a named one may not get a sentence. A way out says "another contradiction remains" whenever one would, named or not.

- Proved: memories are named exactly when no moment in the library's dates fits them all, and those left unnamed can always all be right. Each contradiction's memories are the searcher's own and can't all be right, but without any one of them the rest could be. No memory is in two, and none is named while a photo fits.
- Only tested: that the naming comes to an end, and what a way out promises for letting a memory go.

**A true answer about what's in a photo never rules it out.** Each of the three questions' answers is one memory. A thing goes by the photo itself, and not by its occasion's title, and "nothing special" is a plain snapshot. Biscuit counts toward how many are in it. The flat and the house are indoors. Any one of several things or numbers will do, while indoors and outdoors replace each other. Pressing a choice again takes it back.

- Proved: which photos each answer keeps, and that adding a true one never loses a photo, even a print. A press turns its choice on or off, and changes no other question's answer, landmark or heart.
- Only tested: what a press does to the same question's other choices, and their order.

**Things say something about the date.** A thing leaves the dates from its first photo to its last, and of those only the seasons that one of its photos could be from. A print counts for every season that its range touches. So "with a snowman" contradicts "in summer". Several things leave whatever any one of them leaves, and nothing in between. Nothing special, how many, and indoors or outdoors each leave every date, so they're never named in a contradiction.

- Proved: each answer leaves exactly those dates. No contradiction names how many, indoors or outdoors, or an answer that includes nothing special.

**Morning, afternoon and evening neither overlap nor leave a gap.** Morning is from 05:00:00 to 11:59:59, afternoon from 12:00:00 to 16:59:59, and evening from 17:00:00 to 04:59:59. A photo goes by the time that the viewer shows. The answer is one memory, any one of its times will do, and pressing one again takes it back. It leaves those hours of every day, and its lane is one unbroken band, since a day is too short to draw. "Jog my memory" doesn't ask it, and no hunt has it as a clue.

- Proved: which hours make each time of day, and that every second is in just one. An answer keeps a dated photo exactly when it was taken in one of the chosen times. By itself, it never rules out a print whose range is a day or longer. The other rules' proofs hold with a time of day among the memories.
- Only tested: that the viewer shows the time that the search goes by, what pressing a time does, and that "Jog my memory" and the hunts leave it out.

**A choice's count is exactly what choosing it alone would leave,** with the other memories as they are. Every photo that fits those counts under just one choice of a question, so the counts of the chosen ones add up to the headline. A choice with 0 is dimmed, but keeps its place and can still be pressed.

- Proved: each count is the number of photos that fit the choice and the other memories, and the chosen choices' counts add up to the number that fit them all. Every photo suits just one thing and one of indoors and outdoors, and just one of 1 to 5+ if anybody is in it.
- Only tested: that somebody is in each of the family's photos.

**No answer that "Jog my memory" offers leaves no photos.** It asks about things, how many, and indoors or outdoors, in that order, and then "before or after this?". It offers only the choices that leave photos, with their counts, and one press answers. It skips a question that's been answered, that's been passed since it was opened, or where fewer than two choices leave photos. "It was then!" only opens the occasion, and changes no memory. It's offered even for an occasion that's ruled out, since that's how to learn that a memory is wrong.

- Proved: a question about the picture is only asked if it's neither answered nor passed. It has at least two choices, and each leaves as many photos as it says, which is never 0.
- Proved: "before or after this?" is only asked about an occasion that's neither answered nor passed, and has a likely photo wholly on each side. Each answer keeps the photos on its side, provided that the occasion is one of the library's own.
- Only tested: that the occasion is the library's own, the questions' order, what "It was then!" does, and that no question or choice is left out without cause.

**A double click or tap never answers two questions.** In "Jog my memory", it answers only the question that was showing, even on a phone that's slow to draw the next. A press a second later answers the next one.

- Only tested, on every answer of each kind of question.

**A year can be pressed exactly when a likely photo counts for it.** A photo counts for the year that it's from, and a print only for the year at the middle of its range. The year leads to the first listed occasion that has such a photo, and is underlined while any such occasion is on the page.

- Proved: a listed occasion counts for just the years of its likely photos, and some listed occasion counts for a year exactly when some likely photo does.
- Only tested: which year a print counts for, that the year leads to the first of those occasions, and when it's underlined.

**Whatever is offered as before or after lies wholly on that side.** "What came before" is the latest dated occasion that ends before the opened one's range starts, and "What came after" is the earliest that starts after its range ends. Prints are never offered. If there's none, that button is left out.

- Proved: what's offered is one of the library's dated occasions, with every photo on that side. No other such occasion is nearer, and one is offered whenever there is one.

**Every collected photo is on exactly one card, and no other photo is on any.** The collected frames of one stack share a card, which shows their number if there are several. Its heart puts them all back. It says "Doesn't fit your memories" when none of them fits. The tab's number and the download cover every collected photo.

- Proved: the cards hold each collected photo once, and no other. Each has just the collected frames of one stack, with the earliest on top, and they're in the date order of their top photos. The list that's counted and downloaded has just the collected photos, in date order.
- Only tested: a card's number, its heart, and when it says "Doesn't fit your memories".

**A change to the memories, the landmarks or the collection leaves the other two alone.** So "Start over" keeps the names and the hearts. There's at most one memory for each topic, which is a question, a person or a landmark.

- Proved: each of the eight ways to change them leaves the other two alone, though a new way would need its own claim. Changing one memory, name or collected photo affects no other, and no topic has two memories.
- Checked at run time: a saved notebook that has two memories on one topic isn't used.
- Only tested: what counts as one topic, which names are refused, and saving.

**Undo never loses anything that's been said or collected since.** Undoing "Search by this memory" takes away only the clues that haven't been touched, in any tab. An answer that's been given or changed since stays, even if it ends up the same as a clue. If a clue was only forgotten, the earlier memory on its topic still comes back.

- Proved: given the untouched clues, undoing "Start over" or "Search by this memory" takes away only those. It brings back each earlier memory, unless there's a newer one on its topic, and adds no other.
- Only tested: keeping track of which clues are untouched, when Undo is offered, and undoing two fresh starts together.

**There's at most one message for photos put back.** Those put back while it's showing join it, as in "Put back 7 photos.", and its ten seconds start again. It counts each photo once. Its Undo brings them all back, and keeps any collected meanwhile. Once it has gone, the next starts afresh. The message for "Start over" or "Search by this memory" is separate.

- Only tested, on drawn runs of hearts, pauses, Undo and Dismiss.

**A hunt's clues never rule out its photo.**

- Proved: this holds for every hunt that the page makes up.
- Only tested: Dad's first hunt, the way back to it, and judging a guess.

**A warning's "Dismiss" can be read.** If storage is full or blocked, the page says that changes couldn't be saved. That button's label has a contrast of at least 4.5 to 1, in light and dark mode.

- Only tested, along with the other buttons' labels, though not the dimming of a choice with 0.

The turning points, a stack's heart and which photos share a zoom are only tested.

## Where the brief is silent

- Winter is December to February, and each other season has the next three months.
- "Before" and "after" leave out the occasion itself, and "around" reaches 60 days each way. That's to the second, so it can rule out a photo from the sixtieth day. A landmark of prints keeps whatever could be on that side of it, including its own prints.
- Any one of the chosen seasons or places will do, but every person has to fit.
- Things and numbers are read out in the order offered, as in "with a sled or nothing special" and "with 4 or 5+ in it". A count always has the word "photos" or "photo".
- A print shows no time, so a time of day alone never rules it out, and the viewer says "This print fits if it's from 2014, in the morning." One moment still has to fit every memory, so a print isn't "in the morning" if the others leave it only an evening.
- A time of day is named in a contradiction when the other memories leave only other hours, as when a thing was only ever photographed on one afternoon.
- The three questions about the picture come after "Who's in it?", and then the time of day and the places, so the side panel scrolls. At 1400 by 900, a first visit has a row of things in sight.
- A photo has just one thing. "New-baby balloons" are in photos from the day that a child was born, whose occasions are titled "New baby". A birthday's balloons go with its cake.
- A first visit has "the move" and "the dog arrived" already named. Removing a name keeps any memory of that occasion, which then goes by its date.
- A name has up to 40 characters. It can't be blank, or differ from another only in case, repeated spaces or invisible characters.
- Prints are listed at the middle of their range. They show a season only if their whole range is in it.
- A stack that's partly hidden still shows its full size, with its first frame that fits on top.
- A stack's heart is lit when any of its frames is collected, even a hidden one, and says how many. Unlit, it collects the top photo. Lit, it puts back all the collected frames. The viewer's filmstrip marks them.
- The viewer keeps its zoom between the frames of one stack, until it's closed, and shows any other photo whole.
- A turning point shows one photo, and its heart is for that photo alone.
- A collected photo stays when a memory rules it out.
- "Start over", "Search by this memory" and putting photos back can be undone for ten seconds. Two fresh starts in that time are undone together. Nothing else has an Undo, including removing a name and forgetting one memory.
- "Back to Dad's first memory" is offered whenever another hunt, or none, is showing. It starts that hunt unfound, and changes no memory, landmark or heart.
- "Search by this memory" goes once just its clues are remembered. With any memory besides, it's a quiet link by the hint.
- On a phone the questions are in a sheet, and scroll above a strip that holds its button. A message such as Undo stays clear of that button, and of "What do you remember?".
- On a small phone, a message may cover part of "Jog my memory" until it goes or is closed.
- What's saved refers to photos by id, so the made-up library has to stay the same. A test pins it.
- A browser that's killed can lose its last minute of changes, and of two tabs that save in the same instant, one can lose its change.
- If a saved notebook can't be read, the page says so and starts a new one. The old text stays in the browser's storage, under "notebook.unread".

## The code

In site/src, rules/ has the rules and their claims, with no vars or views. family/ makes up the photos, scene/ draws them, and views/ has the rest of the page. The files beside app.stet hold its state. The frames of the family's bursts all have the same people, so some tests give the page other photos, through the `Roll` port. The scripts in test/ drive the built page in Chromium, for what a page test can't do.

The page uses Stet's look, icons, dialog, tabs, toasts, tooltips, MultiSelect and zoomable. These parts were left:

- extra/data_table, since the results are rows of pictures and not columns of fields.
- extra/sortable, since the collection is in date order.
- extra/panes, since the side panel needs only one width, and becomes a sheet on a phone.
- MultiSelect for the things, since each choice has to stay in sight with its picture and its count.
- menus and shortcuts, since every command has a button in sight, and the only extra keys are the viewer's arrows.
