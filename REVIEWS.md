# Reviews

## 8 Jan 2027, after "What time of day?"

No wrong search result was found, and no lost work beyond the limits that README.md gives. There's one small bug, in how a warning looks.

### What was tried

All of it was on the built page, in Chromium.

- **2,268 random notebooks, against a separate model** written in JavaScript. They mixed every kind of memory, including landmarks of prints and neighboring occasions, and 745 had a contradiction. The headline, the first page of occasions, each lane's and choice's count, the contradictions and the ways out all agreed. So did 372 runs of "Jog my memory", none of which left no photos.
- **Saved work:** reloads, Undo from a dialog and after another tab's change, an older notebook with "a new baby", one cut short, full storage, and a killed browser.
- **Odd input:** double clicks, names with emoji, markup, Arabic or invisible characters, names of 40 and 41 characters, and a place typed with a curly apostrophe.
- **The rest:** 25 hunts, each won by its clues, the viewer across midnight, Tokyo time in a German browser, and a 360 by 640 phone in dark mode.
- **Size:** with 41 landmark memories, a press takes under 0.1 s. With all 5,763 photos collected, their tab opens in 5 s, and the download and Undo cover them all.

### Bugs

1. **The button on the "couldn't be saved" warning can't be read.** This one is only cosmetic.
   - Input: fill the site's local storage until it takes no more, and press Morning.
   - Right answer: the warning has a legible "Dismiss", since a blank button doesn't say what it does.
   - What it did: "Your changes couldn't be saved on this device." appears beside what looks like a blank button. Its label is #fcfaf6 on #ffffff, or #151311 on #1a1714 in dark mode.

### For the owner to decide

1. **Should a time of day keep prints?** The ticket keeps "just the photos whose time, as the viewer shows it" fits, and a print shows none. Morning, or Evening, keeps all 65 prints, though they're drawn in daylight. That follows SPEC.md's rule for prints, and README.md says so.
2. **Should a year be grayed out while it has likely photos?** Choose fireworks. The timeline's 2025 can't be pressed, though eight of the photos are from 31 Dec 2025. Their occasion runs past midnight, and counts only under 2026. The same goes for 2010, 2013, 2021 and 2023.
3. **Should a double click answer two questions?** In "Jog my memory", pass the three questions about the picture, and double-click "Before this". It saves "before the move", and also "before 9 May 2011", whose question there was no time to read. That leaves 959 photos, and can rule out the wanted one until its lane is noticed and forgotten.
4. **Should Undo stay clear of "Jog my memory" too?** At 360 by 640, choose a memory, press "Start over" and then "Jog my memory". The message hides "I can't say" until it goes or is closed.

These are limits that README.md gives and that the owner has already chosen to keep. Each still happens.

- A true memory can be called misremembered. "After 20–23 Jul 2016", "before the move" and the flat are a contradiction, since the flat's last photo is from 3 July.
- "Around" rules out a photo from the sixtieth day, for 20 of the occasions, by the model's count.
- A browser killed two seconds after a memory and a heart lost both, with no warning. Two tabs that a script pressed at the same instant lost one of the changes, ten times out of ten.

## 8 Jan 2027, a second look

This review looked where the one above didn't. It found no wrong search result and no panic. There's one small bug, in Undo.

### What was tried

All of it was on the built page, in Chromium.

- **The whole library, through the viewer.** All 726 occasions were opened, page by page. Each of the 5,763 photos is in just one, and no person or thing is cropped out of a picture. The dated occasions and stacks, and every "What came before" and "What came after", agreed with a separate model.
- **1,737 collected cards, in 93 random notebooks** aimed at the prints. The viewer's reason, the dates that it gives for a print, the dimmed frames, each card's number and warning, and the timeline's bars of likely photos all agreed with the model.
- **About 2,600 random clicks, taps, keys and reloads,** on a desktop and a phone. After each, the headline, the number of lanes and the number collected matched what was saved.
- **Saved work:** two fresh starts in a row, when Undo runs out, blocked storage, a damaged hunt, the browser's Back after another tab's change, and one name given in two tabs. A tab left open on the previous version didn't overwrite a notebook that had a time of day.
- **The rest:** the viewer by keyboard, its zoom, wrong guesses, the turning points, the list of places, 21 landmarks, high contrast, and phones of 320 by 568 and 740 by 360.

### Bugs

1. **Undo drops a memory given since "Search by this memory", if it's the same as one of the clues.** It's rare, and one press puts it right.
   - Input: on a first visit, choose a tent and press "Search by this memory". Within ten seconds, forget "in winter", press Winter, and press Undo.
   - Right answer: "in winter" and "with a tent", since README.md says "Undo keeps whatever was said or collected since". Pressing Summer in place of Winter does keep both.
   - What it did: only "with a tent" was left, with 200 photos, and nothing said that Winter had gone. Starting from Summer in place of the tent, the older "in summer" replaces the newer "in winter".

The blank "Dismiss" of the review above is still there, and also shows when the browser blocks storage.

### For the owner to decide

1. **Should "It was then!" be offered for an occasion that's ruled out?** Search by Dad's memory, press "Jog my memory", and answer a snowman and 2. It asks about the birthday of 9 May 2018, and "It was then!" opens it with all 12 photos dimmed. No memory changes, and the viewer says why they're out. But README.md says that no answer on offer leaves no photos, and this one leads to none that fit. The first such question did the same for each of seven things that were tried alone.
2. **Should the messages for photos put back be joined?** At 390 by 800, put back seven cards in a row from the top of "Collected". Each gets its own "Put back 1 photo.", with nothing to say which Undo is for which. Together they cover the next card and its heart, until they go or are closed.
