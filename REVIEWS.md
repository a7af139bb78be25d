# Reviews

## 2027-01-09, after "Rename an owner"

All of this was on the built page in Chromium.

- **The arithmetic held.** Sixty random pools of 1 to 64 ships, many at the limits of every figure, matched a separate exact model in points, days, payouts, gains, overtaking prices and the CSV. So did their adjustments after a close, a correction and a reload.
- **Renames in one tab held:** swapping two owners' names, reusing a freed name across closes and corrections, and names with accents, quotes and formulas. Bugs 3 to 5 are about odd names.
- **Also tried:** two real tabs, heard and unheard; a double click on a close; replacing a pool and getting it back; files that were cut short, doubled or edited; earnings typed in six languages; and a full browser. With ten years of statements for 64 ships and 3,861 spells, no step took over 1.5 s.

### Bugs, worst first

Each starts from the example as it opens.

**1. A new sister can be paid to the wrong owner, or split her owner in two.** On Fleet, open "Add a sister" for Niger Star, and leave its owner as Okafor Lines. In another tab, rename Okafor Lines to "Okafor Tankers", and then make one of the changes below. Save the sister. It's the same whether or not her tab has heard, and nothing warns of it.

- **Give Niger Star to Lim Brothers.** The sister should belong to Okafor Tankers, who are then due $1,149,527.86, or else the save should be refused. Her form names Okafor, and the same steps without the rename give Okafor that sum. The page gives her to Lim Brothers, with her $813,311.62, and Okafor Tankers is due $336,216.24. A mere change of case, to "OKAFOR Lines", sends her to Lim Brothers too. Rule 4 of renaming in README.md describes this, but a rename must move no money.
- **Remove Niger Star.** Okafor Tankers should have one total of $1,380,419.02, or else the save should be refused, since a rename never splits an owner. The page has five owners: Okafor Lines is due $976,691.85, and Okafor Tankers $403,727.17.

**2. A form doesn't say that another tab has removed its record, if its tab has heard.** Edit Niger Star, and type a speed of 14.0. Remove her in another tab, and then save. README.md says that the save is refused with the reason, and a tab that hasn't heard does say "This has been removed in another tab". One that has heard turns the form into "Add a ship", blanks all but the speed, and answers Save with "Give a short name" and "This is required". It never mentions the removal. A spell's form is blanked in the same way.

**3. A Turkish name in capitals is another owner.** Rename Okafor Lines to "Beşiktaş Denizcilik", and give Jade Orchid to "BEŞİKTAŞ DENİZCİLİK". README.md says that names are the same if they differ only in case, so one owner should be due $2,032,548.45. Payouts has two, with $1,380,419.02 and $652,129.43. "Işık Tanker" and "IŞIK TANKER" split too. And renaming Lim Brothers to "BEŞİKTAŞ DENİZCİLİK" is accepted, where it should be refused as another owner's name.

**4. An owner who has left is shown under their oldest spelling.** Remove Aegean Titan, and close December. In Aegean Atlas's form, change the owner to "KALLIS Maritime". Enter 1,000,000, close January, and remove her. Correct December to 5,000,000 and January to 2,000,000. Rule 5 of closing in README.md says that the latest spelling is shown, which is "KALLIS Maritime". Payouts lists their $117,780.95 under "Kallis Maritime".

**5. An owner can be given a name that shows as blank.** Rename Okafor Lines to a lone left-to-right mark (U+200E), as can come with pasted text. It should be refused, since a blank name is, and README.md says that characters which aren't drawn don't count. It's saved, and Payouts and the CSV pay $1,380,419.02 to an owner with no visible name. U+00AD and U+3164 are accepted too.

### For the owner to decide

- **Should a full browser go on warning?** The first save that fails says "Your changes couldn't be saved on this device". After Dismiss, I entered January's earnings and closed it, and each looked saved, with no further notice. A reload went back to December, without asking. README.md gives the limit of about 5 MB, but not this.
- **Should an owner who was picked from the list follow a rename?** In Jade Orchid's form, pick Okafor Lines from the list. Rename them to "Okafor Tankers" in another tab, and then save. She starts a fifth owner, Okafor Lines, with $652,129.43. That's rule 4 of renaming, but the desk picked an existing company, and isn't told.
- **Should there be a way to join two totals?** Change Niger Star's owner to "Okafor Tankers" in her own form, and close December. Renaming Okafor Lines to "Okafor Tankers" is then refused, as the ticket asks. So a company that was split like that, or by bugs 1 or 3, keeps two totals in History once a period has closed.
- **Should a file's record of renames be checked?** Close December and save to a file. Set December's `renamed` to `[{"from":"Okafor Lines","to":"Lim Brothers"}]`, a rename that the page would refuse. The file opens, History gives Lim Brothers $2,321,866.83 for 2026, and correcting December pays Okafor's adjustments to Lim Brothers. The statement itself still says Okafor Lines.
- **Should removing a ship warn of her share of the open period?** Remove Niger Star before closing December, and the $976,691.85 for her 31 days is shared among the other ships. The page only says that she was removed.

## 2027-01-09, a second look at the same code

This looked where the first review didn't, on the released page in Chromium, with real key presses and clicks. Its bugs are numbered on from those above, which are still open.

- **No screen went stale.** Three series of a dozen pools, with records removed and reordered, were undone and redone on every screen but History. After each of the 462 steps, the words, controls, colours and chart matched a fresh load.
- **The controls held:** dragging sliders, Ctrl+Z in and out of forms, double clicks on Save and Remove, the Back button, bad addresses, and sorting by figures and dates. So did a ship's figures typed in four languages, two-digit years, 30 February, and time zones at both ends of the day.
- **Also tried:** owners named "Müller Tank" and "Muller Tank", "Pool 7" and "Pool 007", or `__proto__`; files with repeated ids or keys, or in other encodings; unreadable texts of 2.4 and 2.7 MB; phones; and 200 slider steps with 120 closed periods of 64 ships, which took 3 MB of memory.

### Bugs, worst first

Each starts from the example as it opens.

**6. A ban that's typed in full is dropped without a word.** Edit Niger Star, and type "Lagos" in "Ports that refuse her". Click Save, with or without pressing Tab first. The field reads "Lagos" when it's saved, so she should be barred and paid $897,491.33, or else the form should stay open and say why. It closes as after any save, she has no ban, and she's paid $976,691.85, with credit for the voyage to Lagos. Pressing Enter after the name does keep the ban. The Owner field in the same form keeps what's typed without that.

**7. A saved weighting can hide the price at which the thrifty ship overtakes.** Use "Pool agreement", slide Gulf diesel to 50, and save the weights as "Trial". On Compare, choose Niger Star as the thrifty ship and Aegean Atlas as the thirsty one. Under "Niger Star overtakes", Trial's row should give $1,627, since SPEC.md says that saved weightings show that price, and the panel above finds it. The row says only "Starts ahead". That's true at $100, but she's behind from $222 until $1,627, and has 119.98 points to 127.45 at today's price.

**8. On a phone, an owner's total breaks in the middle of its digits.** Close December, and open History in a window 360 pixels wide. Halvorsen Tank's total should read $1,720,672.36. It reads "$1,720,672.3", with "6" on the next line. In a browser set to British English it's "US$1,720,67" over "2.36", and totals break at 375, 390 and 412 pixels too. The owners' totals on Payouts and in a closed statement do the same.

### For the owner to decide

- **Should a ship have a date on which she joins, or is sold?** Neither form asks for one, or warns that the change covers the whole open period. With December still open in January, a new sister to Niger Star is paid $813,311.62 for 31 days of December. Selling Niger Star to Lim Brothers gives them all of her December, $976,691.85.
- **Should the earnings form be refused after another tab replaces the pool?** Type 5,000,000 in December's form. In another tab, open a file that has no closed periods, and whose open period is March, with $1,000,000. Save, and March's earnings become $5,000,000. If the tab hasn't heard, its form still showed December's dates. Rule 7 of closing names only a close and its Undo.
- **Should a file be able to set a ship's days against her spells?** Close December, and in the file set its `kept_days` to `[[1,31]]`. The file opens, and Aegean Titan is due $190,181.17 more, for 31 days of 31, while her 12 days in dry dock are still listed. README.md says that her days following her spells is only tested.
- **Which name should a statement give when two weightings are equal?** Save the weights in use as "Agreed for 2027", choose that, and close December. Payouts and the closed period both say "Hard winter", which has the same weights and was saved first.
- **Is a name's limit meant to be shorter in Greek or Russian?** An owner can have 80 Latin letters, but the 47 characters of "Ναυτιλιακή Εταιρεία Δεξαμενόπλοιων Αιγαίου Α.Ε." get "Give a short name". Neither the form nor README.md gives the limit.
