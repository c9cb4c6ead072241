# Find That Old Photo

All a father remembers is that the picture was taken in winter, after the move and before the dog arrived. This page searches his family's 5,763 made-up photos by memories like those. It runs in the browser, with no server.

- **Say what you half remember:** seasons, before, around or after a landmark, who is or isn't in the picture, and places. The timeline has a lane for the dates that each memory leaves.
- **Name any occasion** to make it a landmark. *Turning points* suggests some, and *Jog my memory* asks "before or after this?" until few photos are left.
- **Open a photo** to see why it fits, its whole occasion with the bursts unfolded, and what came before and after.
- **Press a heart** to collect a likely picture. Memories, landmarks and the collection are kept in the browser.
- **Chase Dad's memory.** The hazy picture at the top is in the library. Find it, and he'll think of another.

It's written in Stet, whose pages are experimental, and has been tried only in Chromium. It needs Node 22.15 or later.

    stet run --watch    # serves the page
    stet prove          # proves the claims
    stet test           # runs the tests, some of them in Chromium
    stet release        # writes the site to site/dist

## The rules

**Every photo belongs to exactly one occasion.** A new occasion starts after a pause of over 4 hours (30 hours when the family is staying away), or a journey of over 10 km. Photos at one place that are up to 3 seconds apart fold into a stack. Scanned prints are grouped only with prints of the same range and place.

- Proved: occasions and stacks neither lose nor repeat a photo, and none has a gap inside it. The roll is cut nowhere but at a gap, and a print is never joined to a dated photo.
- Only tested: the thresholds that make a gap, the order of the photos and the occasions, and that ids are unique.

**Filtering never changes the grouping.** The library is grouped once, and other files can only read it.

- Proved: a search leaves an occasion with the same stacks, and only hides photos in them.

**A print stays in whenever any part of its range could fit.** One moment has to fit all the memories together. So a print from January to November 2016 isn't "in winter, after the move" of that August.

- Proved: a photo is kept exactly when its people and place suit every memory, and some moment in its range fits them all. Forgetting a memory never loses a photo, and nor does making its date vaguer.
- Only tested, since the claims share them with the code: which months make a season, what it means for people and places to suit, and finding a landmark by its id.

**Contradictory memories are named when they leave no possible dates.** A person or a place leaves only the dates from its first photo to its last, so "with Biscuit" contradicts "before the dog arrived". If there are separate contradictions, they're named one at a time.

- Proved: memories are named exactly when no date in the library fits them all. Those named are the searcher's own and can't all be right, but without any one of them the others could be. None is named while a photo fits.

It's also proved that the notebook has one memory for each topic, and that collecting photos or putting them back affects no others. All that the page draws and counts is only tested, as are saving, the turning points, the questions and the hunts. The look of the scenes was checked by eye.

## Where the brief is silent

- Winter is December to February, and each other season has the next three months.
- "Before" and "after" leave out the occasion itself, and "around" reaches 60 days each way. A landmark of prints keeps whatever could be on that side of it, including its own prints.
- Any one of the chosen seasons or places will do, but every person has to fit.
- A first visit has "the move" and "the dog arrived" already named. Removing a name keeps any memory of that occasion, which then goes by its date.
- Prints are listed at the middle of their range. They show a season only if their whole range is in it.
- The heart on a stack collects its top photo. A collected photo stays, with a note, when a memory rules it out.
- What's saved refers to photos by id, so the made-up library has to stay the same. A test pins it.

## The code

In site/src, rules/ has the rules and their claims, with no vars or views. family/ makes up the photos, scene/ draws them, and views/ has the rest of the page. The files beside app.stet hold its state.

The page uses Stet's look, icons, dialog, tabs, toasts, tooltips, MultiSelect and zoomable. These parts were left:

- extra/data_table, since the results are rows of pictures and not columns of fields.
- extra/sortable, since the collection is in date order.
- extra/panes, since the side panel needs only one width, and becomes a sheet on a phone.
- menus and shortcuts, since every command has a button in sight, and the only extra keys are the viewer's arrows.
