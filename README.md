# Find That Old Photo

All a father remembers is that the picture was taken in winter, after the move and before the dog arrived. This page searches his family's 5,763 made-up photos by vague memories like those. It groups the photos into occasions, and you can name any occasion as a landmark to search before, around or after. You can also say who and what is in the picture, and collect the likely ones. It all runs in the browser, with no server behind it.

## Find Dad's picture

You need Stet and Node 22.15 or later. Stet's pages are experimental, and this one has been tried only in Chromium. Run this in the project's top folder:

    stet run --watch

Open http://127.0.0.1:8080. The hazy picture at the top is the one that Dad wants. The questions are on the left, or behind "What do you remember?" on a phone. On a first visit, the headline says "5,763 photos could be the one".

1. Press **Winter**, which leaves 1,502 photos. Each memory gets a lane on the timeline, showing the dates that it leaves.
2. Press **After** under "the move", which leaves 867.
3. Press **Before** under "the dog arrived", which leaves 264.
4. Through the haze you can make out a snowman, so press **a snowman**, which leaves 24.
5. There are two figures, so press **2** under "How many are in it?", which leaves 8.
6. Open the first picture, from 3 Feb 2018, and press **Is this the one, Dad?** He says "That's the one!"

That was a *hunt*, and Dad can think of another. When you're stuck, "Jog my memory" asks you questions, and "Turning points" suggests landmarks.

These commands are for working on the page:

    stet prove             # proves the claims
    stet test --scripts    # runs all the tests, which need Chromium and take about ten minutes
    stet release           # writes the site to site/dist

## What's proved, and what's only tested

The proofs cover only the rules in site/src/rules, for any library and any memories. They show that grouping neither loses nor repeats a photo, that a search keeps exactly the photos that could fit and never regroups them, and that a contradiction is named exactly when no date is left. Each subject below ends by saying just how far its proofs go.

The page itself is only tested. That includes each button using the right rule, and all that the page draws, counts, saves and puts into words. It's also only tested that the family's photos have unique ids, and that a moment is turned into the right date. What a rule requires of the page, such as that an opened photo is in the library, is checked at run time wherever it isn't proved. The look of the pictures was checked by eye.

## The rules

The rules in bold must always hold. The others settle what SPEC.md leaves open.

### Occasions and stacks

**Every photo belongs to exactly one occasion, and filtering never changes the grouping.**

- A new occasion starts after a pause of over 4 hours, or 30 when the family is staying away, or after a journey of over 10 km. Scanned prints are grouped only with prints of the same range and place.
- Photos at one place that are up to 3 seconds apart fold into a stack. A partly hidden stack shows its full size, with its first frame that fits on top.
- Occasions are listed oldest first, with prints at the middle of their range.

It's proved that the photos are cut just there and put in that order, and that a search lists each photo that fits once, in the library's own occasions and stacks, and no occasion without one. It's only tested which places are near or away, which photos are prints, and that a search keeps the order.

### Memories

**A true answer about what's in a photo never rules it out.**

**Morning, afternoon and evening neither overlap nor leave a gap.**

- There's at most one memory for each topic, which is a question, a person or a landmark. A person can be in the picture or not in it. Every memory has to fit.
- Any one of the chosen seasons, times of day, things, numbers or places will do, while indoors and outdoors replace each other. Pressing a choice again takes it back. Places are read out in the order picked, and the others in the order offered, as in "with 4 or 5+ in it".
- Winter is December to February, and each other season has the next three months.
- Morning starts at 05:00:00, afternoon at 12:00:00 and evening at 17:00:00, and each lasts until the next. A photo goes by the time that the viewer shows.
- "Before" and "after" leave out the occasion itself. "Around" reaches 60 days each way, to the second, so it can rule out a photo from the sixtieth day.
- A photo has just one thing, whatever its occasion's title, and "nothing special" is a plain snapshot. "New-baby balloons" are from the day of a birth, whose occasion is titled "New baby". A birthday's balloons go with its cake.
- Biscuit counts toward how many are in it. The flat and the house are indoors.

It's proved which photos each kind of memory keeps, with those months, hours and days, and that forgetting a memory or adding a true answer about the picture never loses a photo. It's proved that no topic has two memories, and that pressing a season, a time of day or an answer about the picture turns it on or off, and changes no other topic, landmark or heart. It's only tested what counts as one topic, what a press does to the same question's other choices and their order, what picking a place does, and that the viewer shows the time that the search goes by.

### Prints

**A print stays in whenever any part of its range could fit.**

- One moment has to fit all the memories together. So a print from January to November 2016 isn't "in winter, after the move" of that August.
- A print shows no time, so a time of day rules it out only if the other memories leave it none of those hours. Otherwise the viewer says, for instance, "This print fits if it's from 2014, in the morning."
- A landmark of prints keeps whatever could be on that side of it, including its own prints.
- A print is drawn in a season only if its whole range is in it.

It's proved that a photo is kept exactly when its contents suit every memory and some moment in its range fits them all, so a vaguer date never loses it. A time of day alone is proved to keep any print whose range is a day or longer.

### Contradictions

**Contradictory memories are named when they leave no possible dates.**

- A person or a place leaves only the dates from its first photo to its last, so "with Biscuit" contradicts "before the dog arrived". The flat in August 2016 is a contradiction too, though the family still lived there.
- A thing does the same, but leaves only the seasons that one of its photos could be from, counting every season that a print's range touches. So "with a snowman" contradicts "in summer". Several things leave whatever any one of them leaves, and nothing in between.
- A time of day leaves those hours of every day, so it's named when the other memories leave only other hours.
- Nothing special, how many, and indoors or outdoors leave every date, so they're never named.
- Each contradiction gets a sentence, until the memories left unnamed could all be right. No memory is in two, so a contradiction that shares a memory with a named one may not get a sentence. A way out says "another contradiction remains" whenever one would, named or not.

It's proved which dates each memory leaves, and that memories are named just as above, and never while a photo fits. Those in one contradiction are the searcher's own and can't all be right, though without any one of them the rest could be. It's only tested that the naming comes to an end, and what a way out promises.

### Counts and the timeline

**A choice's count is exactly what choosing it alone would leave,** with the other memories as they are.

**A year can be pressed exactly when a likely photo counts for it.**

- Only the three questions about the picture have counts, always with the word "photos" or "photo". A choice with 0 is dimmed, but keeps its place and can be pressed.
- A photo counts under just one choice of a question, so the chosen ones' counts add up to the headline.
- A photo counts for the year that it's from, and a print only for the year at the middle of its range. A year leads to the first listed occasion that has such a photo, and is underlined while any such occasion is on the page.
- A time of day's lane is one unbroken band, since a day is too short to draw.

The counts, their sum and a photo's one choice are proved, and so are the years that the listed occasions count for. It's only tested that somebody is in every photo, which year a print counts for, where a year leads and when it's underlined.

### Landmarks

- A first visit has "the move" and "the dog arrived" already named.
- A name has up to 40 characters. It can't be blank, or differ from another only in case, repeated spaces or invisible characters.
- Removing a name keeps any memory of that occasion, which then goes by its date.

Which names are refused, and which turning points are suggested, are only tested.

### Jog my memory

**No answer that it offers leaves no photos.**

**A double click or tap never answers two questions,** even on a slow phone. A press a second later answers the next one.

- It asks only about things, how many, and indoors or outdoors, in that order, and then "before or after this?". It offers the choices that leave photos, with their counts, and one press answers.
- It skips a question that's been answered, that's been passed since it was opened, or where fewer than two choices leave photos.
- "It was then!" opens the occasion, and changes no memory. It's offered even for an occasion that's ruled out, since that's how to learn that a memory is wrong.

It's proved that those questions are skipped, and that each choice leaves as many photos as it says, which is never 0. "Before" and "after" each keep a likely photo, provided that the occasion is the library's own. That proviso is only tested, as are the questions' order, that none is left out without cause, "It was then!" and double presses.

### The viewer

**Whatever is offered as before or after lies wholly on that side.**

- "What came before" is the latest dated occasion that ends before the opened one's range starts, and "What came after" is the earliest that starts after it ends. Prints are never offered, and a button with nothing to offer is left out.
- A photo "fits everything" just when its whole range does. If only part of a print's range fits, the viewer gives exactly those dates and times of day. For a photo that's out, it names every memory that rules it out alone, and no other.
- The zoom lasts between the frames of one stack until the viewer is closed, and any other photo is shown whole.

The neighbors and the reasons are proved, and the zoom is only tested.

### The collection

**Every collected photo is on exactly one card, and no other photo is on any.**

- The collected frames of one stack share a card, with the earliest on top and their number if there are several. The cards are in date order. The tab's number and the download cover every collected photo.
- A photo stays collected when a memory rules it out. A card says "Doesn't fit your memories" when none of its frames fits.
- A stack's heart is lit when any of its frames is collected, even a hidden one, and says how many. Unlit, it collects the top photo. Lit, or on a card, it puts back all the collected frames. The viewer's filmstrip marks them.
- A turning point shows one photo, and its heart is for that photo alone.

It's proved which photos are on each card and in the download, and in what order. The hearts, and a card's number and warning, are only tested.

### Undo

**Undo never loses anything that's been said or collected since.**

**There's at most one message for photos put back.**

- "Start over", "Search by this memory" and putting photos back can be undone for ten seconds. Nothing else can, including removing a name and forgetting one memory.
- The first two are *fresh starts*, and two in that time are undone together. Undo takes away only the clues that haven't been touched in any tab, so an answer given or changed since stays, even if it ends up the same as a clue. Each earlier memory comes back unless there's a newer one on its topic, even if the clue on that topic was forgotten.
- Photos put back while their message is showing join it, each counted once, as in "Put back 7 photos.", and its ten seconds start again. Its Undo brings them all back. Once it has gone, the next starts afresh. A fresh start's message is separate.

Given the untouched clues, it's proved that undoing a fresh start takes away and brings back just those memories. Finding those clues is only tested, as are when Undo is offered, undoing two fresh starts together, and the message for photos put back.

### Hunts

**A hunt's clues never rule out its photo.**

- The clues are a season, the nearest landmarks and a person, and never a time of day.
- "Search by this memory" goes once just its clues are remembered. With any memory besides, it's a quiet link by the hint.
- "Back to Dad's first memory" is offered whenever another hunt, or none, is showing. It starts that hunt unfound, and changes no memory, landmark or heart.

The rule in bold is proved for every hunt that the page makes up. Dad's first hunt, the way back to it, the choice of clues and judging a guess are only tested.

### Saving

**A change to the memories, the landmarks or the collection leaves the other two alone.** So "Start over" keeps the names and the hearts.

**A warning's "Dismiss" can be read,** with a contrast of at least 4.5 to 1 in light and dark mode.

- Those three make up the *notebook*, which is kept in the browser. If storage is full or blocked, the page warns that changes couldn't be saved.
- A notebook refers to photos by id, so the made-up library has to stay the same. A test pins it.
- A browser that's killed can lose its last minute of changes. Of two tabs that save in the same instant, one can lose its change.
- If a saved notebook can't be read, or has two memories on one topic, the page says so and starts a new one. The old text stays in the browser's storage, under "notebook.unread".

Each of the notebook's eight changes is proved to leave the other two parts alone, though a ninth would need its own claim. Changing one memory, name or heart is proved to affect no other. A saved notebook's topics are checked at run time. Contrast is only tested, for every button's label but not for the dimming of a choice with 0.

### Layout

- The three questions about the picture come after "Who's in it?", and then the time of day and the places, so the side panel scrolls. At 1400 by 900, a first visit has a row of things in sight.
- On a phone the questions are in a sheet, and scroll above a strip that holds its button. A message such as Undo stays clear of that button, and of "What do you remember?". On a small phone, it may cover part of "Jog my memory" until it goes or is closed.

The layout is only tested.

## The code

In site/src, rules/ has the rules and their claims, with no vars or views. Start there with memories.stet and search.stet. family/ makes up the photos, scene/ draws them, and views/ has the rest of the page. The files beside app.stet hold its state.

Tests are beside what they test, and views/tab_steps.tests has the steps that the page tests share. The frames of the family's bursts all have the same people, so some tests give the page other photos, through the `Roll` port. The scripts in test/ drive the built page in Chromium, for what a page test can't do. Spec functions, claims that write out a limit, and the tests' slow models repeat the code on purpose, so keep each apart from what it checks.

The page uses Stet's look, icons, dialog, tabs, toasts, tooltips, MultiSelect and zoomable. It leaves these parts:

- extra/data_table doesn't fit, since the results are rows of pictures and not columns of fields.
- extra/sortable isn't needed, since the collection is in date order.
- extra/panes isn't needed, since the side panel has only one width, and becomes a sheet on a phone.
- MultiSelect isn't used for the things, since each has to stay in sight with its picture and its count.
- menus and shortcuts aren't needed, since every command has a button in sight, and the only extra keys are the viewer's arrows.
