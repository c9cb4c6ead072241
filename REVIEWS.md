# Reviews

## 8 Jan 2027, after "What time of day?"

No wrong search result was found, and no lost work beyond the limits that README.md gives. There's one small bug, in how a warning looks.

### What was tried

All of it was on the built page, in Chromium.

- **2,268 random notebooks, against a separate model** written in JavaScript. They mixed every kind of memory, including landmarks of prints and neighboring occasions, and 745 had a contradiction. The headline, the first page of occasions, each lane's and choice's count, the contradictions and the ways out all agreed. So did 372 runs of "Jog my memory", none of which left no photos.
- **Saved work:** reloads, Undo from a dialog and after another tab's change, an older notebook with "a new baby", one cut short, full storage, and a killed browser.
- **Odd input:** double clicks, names with emoji, markup, Arabic or invisible characters, names of 40 and 41 characters, and a place typed with a curly apostrophe.
- **The rest:** 25 hunts, each won by its clues, the viewer across midnight, Tokyo time in a German browser, and a 360 by 640 phone in dark mode.
- **Size:** with 41 landmark memories, a press takes under 0.1 s. With all 5,763 photos collected, their tab opens in 5 s, and the download and Undo cover them all.

### Bugs

1. **The button on the "couldn't be saved" warning can't be read.** This one is only cosmetic.
   - Input: fill the site's local storage until it takes no more, and press Morning.
   - Right answer: the warning has a legible "Dismiss", since a blank button doesn't say what it does.
   - What it did: "Your changes couldn't be saved on this device." appears beside what looks like a blank button. Its label is #fcfaf6 on #ffffff, or #151311 on #1a1714 in dark mode.

### For the owner to decide

1. **Should a time of day keep prints?** The ticket keeps "just the photos whose time, as the viewer shows it" fits, and a print shows none. Morning, or Evening, keeps all 65 prints, though they're drawn in daylight. That follows SPEC.md's rule for prints, and README.md says so.
2. **Should a year be grayed out while it has likely photos?** Choose fireworks. The timeline's 2025 can't be pressed, though eight of the photos are from 31 Dec 2025. Their occasion runs past midnight, and counts only under 2026. The same goes for 2010, 2013, 2021 and 2023.
3. **Should a double click answer two questions?** In "Jog my memory", pass the three questions about the picture, and double-click "Before this". It saves "before the move", and also "before 9 May 2011", whose question there was no time to read. That leaves 959 photos, and can rule out the wanted one until its lane is noticed and forgotten.
4. **Should Undo stay clear of "Jog my memory" too?** At 360 by 640, choose a memory, press "Start over" and then "Jog my memory". The message hides "I can't say" until it goes or is closed.

These are limits that README.md gives and that the owner has already chosen to keep. Each still happens.

- A true memory can be called misremembered. "After 20–23 Jul 2016", "before the move" and the flat are a contradiction, since the flat's last photo is from 3 July.
- "Around" rules out a photo from the sixtieth day, for 20 of the occasions, by the model's count.
- A browser killed two seconds after a memory and a heart lost both, with no warning. Two tabs that a script pressed at the same instant lost one of the changes, ten times out of ten.
