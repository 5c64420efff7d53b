# Reviews

Bugs 1 to 4 below are fixed, and questions 2 and 3 are settled by README.md's "Saving". The owner has let the other questions stand as built.

## 8 January 2027, at fb00459

I drove the built page in Chromium, in real time, with mouse, keys and emulated touch. On 40 generated workshops I made 200 tries at sending (72 sent, 128 refused), and compared the shelves, turn, shortages, refusals, packs and cards with a separate model. They all agreed.

I also tried double clicks and held keys, Undo around the Send dialog, ticks in folded groups, typing that's cut short, numbers in English and German, dates and time zones, odd names, damaged files and storage, the limit of a billion, two tabs, replacing a workshop and getting it back, 1,000 orders, 2,000 items, and 1,500 levels.

### Bugs

**1. Retyping a due date wrongly erases it, and the order loses its turn and its stock.**

- Input: take TICKET.md's workshop, with Fair due on 1 April 2099. Edit Hotel. Empty the month, day and year of its due date with Backspace. Without leaving the field, type 02/30/2099, or just 04/15 with no year. Press Enter, click another field, or close the editor.
- Right: the entry is refused, and Hotel is still due on 10 March 2099. README.md says that a refused edit changes nothing, and that's what happens if 30 February is typed straight over the old date.
- Seen: the page says "Due date: Please enter a valid value", and saves Hotel with no due date. Hotel goes last, and Fair takes its finished Lamp and turns from Short to Ready. Nothing says that the date was removed, and it's still gone after a reload.

**2. In a large workshop, one window saves over an edit that another saved about a second before.**

- Input: open one workshop in two windows, A and B, both on Shelves. It has 200 products, each of 5 of 300 assemblies, each of 10 of 1,500 parts, and 100 orders. An edit then takes about 4.5 s. About a second apart, press "one more" on an assembly in A, again in A, and then on a part in B.
- Right: the assembly goes up by 2 and the part by 1, or else the page says that an edit was refused. README.md says that two tabs at once are tested, and the tests have them keep each other's edits.
- Seen, in 6 runs of 6: the part's count ends as it began, with no warning. In the three runs that logged the saves, B saved 1,480, and 0.8 to 1.7 s later A saved 1,479 over it. The same clicks lost nothing at 500 or 1,000 items.

### For the owner to decide

1. **Should a later order be able to send stock that an earlier one holds?** In TICKET.md's workshop, sending Fair 1 Lamp is refused with "Lacks: Screw × 8, Shade × 1", though a finished Lamp is on the shelf. If that Lamp has really gone to Fair, recording it means changing a due date or the shelves by hand. README.md gives this rule, and the ticket doesn't.
2. **Should the page keep saying that it can't save?** With the browser's storage full, it warns once. After that's dismissed, two sendings over a minute apart each said only "What was sent is off the shelves", and a reload lost both.
3. **Is it all right that two sendings at the same instant can both be accepted?** With a yes for different orders in two tabs within 5 ms, both said that they were sent, and only one was kept. At 20 ms the second was refused. Only a script is that quick, but see bug 2.

The owner has settled these two as built. They're here because they can still lose work:

4. Opening a file asks for no yes. One that holds just `{"items":[]}` empties the workshop, and after a reload there's no Undo.
5. If saved data can't be read, the next edit, even "Keep this one", ends the warning. The old text is kept, but the page can't show it.

## 8 January 2027, again, at 2d02225

I looked where the review above didn't, again in the built page in Chromium. The code hasn't changed since, and I didn't try its two bugs again.

On 139 generated workshops I took about 1,900 random steps: counting, nesting, renaming, deleting, changing a kind, deliveries, Undo, Redo and reloads. After each, I compared what was saved, the outline's rows, the buildable numbers, the shelves and the suppliers' subtotals with a separate model, and now and then the CSV and the copied list. They all agreed.

I also tried odd prices and quantities, odd names in the CSV, ticking a range in a sorted or folded list, printing 400 parts, tabbing and scrolling through a long count, the limit of 200 Undos, a killed browser, a tab that's frozen, closed or gone back to, files with other encodings, versions and huge ids, and long names on narrow screens. A phone was only emulated.

### Bugs

**3. While a shelf is counted with "one more", the list jumps, so presses are lost or go to another part.**

- Input: make a workshop with one product, a Stool, of 1 Frame, 1 Leg set and 1 Seat. The shelves hold 10 Frames, 12 Leg sets and 20 Seats. Open Shelves in a 1366 × 768 window, with the page at its top. Press Frame's + six times, 0.6 s apart, without moving the pointer.
- Right: 16 Frames and 12 Leg sets. The pointer was put on Frame's button and never moved, and README.md offers these buttons for counting.
- Seen: at the second press, the Stool's card gets shorter and the list moves up 21 px. With the pointer 8 to 12 px below the middle of the 26 px button, it saves **14 Frames and 14 Leg sets**. With it on the middle, the last four presses do nothing, and it saves 12 Frames, as it does on a phone. There's no warning, and the wrong counts are there after a reload.
- Presses 0.25 s or 0.8 s apart did the same. It didn't happen with the card scrolled out of sight, or in the example workshop.

**4. On a phone, Shelves hides the end of a long name, so different parts look the same.**

- Input: have parts named "Socket head cap screw M4 x 12", "Socket head cap screw M4 x 16" and "Socket head cap screw M4 x 20". Open Shelves on a screen that's 390 px wide.
- Right: each name can be read, as it can on the Shopping list, where long ones wrap. The owner has to know which part they're counting.
- Seen: the count's box is drawn over the name, and all three rows read "Socket head cap screw M4", with no sign that there's more. A longer name comes out again on the far side of the box, and runs through its unit. The whole name shows if the part is opened in the editor.

### For the owner to decide

6. **Should names that look just the same be one item?** In the example, add "M4 screw" to the Desk lamp with two spaces in it, or with a no-break space, as pasted text may have. Enter makes a second part with no stock, which is drawn just like the first. The lamp can then no longer be built, and the shopping list has "M4 screw" twice.
7. **Should the page say when it takes a typed name for one in another case?** With a part named "R 1 MΩ", typing "R 1 mΩ" into an assembly and pressing Enter adds the megohm resistor in place of the milliohm one, with no message. README.md gives this rule.
