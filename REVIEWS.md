# Reviews

## 2027-01-09, after "Rename an owner"

All of this was on the built page in Chromium.

- **The arithmetic held.** Sixty random pools of 1 to 64 ships, many at the limits of every figure, matched a separate exact model in points, days, payouts, gains, overtaking prices and the CSV. So did their adjustments after a close, a correction and a reload.
- **Renames in one tab held:** swapping two owners' names, reusing a freed name across closes and corrections, and names with accents, quotes and formulas. Bugs 3 to 5 are about odd names.
- **Also tried:** two real tabs, heard and unheard; a double click on a close; replacing a pool and getting it back; files that were cut short, doubled or edited; earnings typed in six languages; and a full browser. With ten years of statements for 64 ships and 3,861 spells, no step took over 1.5 s.

### Bugs, worst first

Each starts from the example as it opens.

**1. A new sister can be paid to the wrong owner, or split her owner in two.** On Fleet, open "Add a sister" for Niger Star, and leave its owner as Okafor Lines. In another tab, rename Okafor Lines to "Okafor Tankers", and then make one of the changes below. Save the sister. It's the same whether or not her tab has heard, and nothing warns of it.

- **Give Niger Star to Lim Brothers.** The sister should belong to Okafor Tankers, who are then due $1,149,527.86, or else the save should be refused. Her form names Okafor, and the same steps without the rename give Okafor that sum. The page gives her to Lim Brothers, with her $813,311.62, and Okafor Tankers is due $336,216.24. A mere change of case, to "OKAFOR Lines", sends her to Lim Brothers too. Rule 4 of renaming in README.md describes this, but a rename must move no money.
- **Remove Niger Star.** Okafor Tankers should have one total of $1,380,419.02, or else the save should be refused, since a rename never splits an owner. The page has five owners: Okafor Lines is due $976,691.85, and Okafor Tankers $403,727.17.

**2. A form doesn't say that another tab has removed its record, if its tab has heard.** Edit Niger Star, and type a speed of 14.0. Remove her in another tab, and then save. README.md says that the save is refused with the reason, and a tab that hasn't heard does say "This has been removed in another tab". One that has heard turns the form into "Add a ship", blanks all but the speed, and answers Save with "Give a short name" and "This is required". It never mentions the removal. A spell's form is blanked in the same way.

**3. A Turkish name in capitals is another owner.** Rename Okafor Lines to "Beşiktaş Denizcilik", and give Jade Orchid to "BEŞİKTAŞ DENİZCİLİK". README.md says that names are the same if they differ only in case, so one owner should be due $2,032,548.45. Payouts has two, with $1,380,419.02 and $652,129.43. "Işık Tanker" and "IŞIK TANKER" split too. And renaming Lim Brothers to "BEŞİKTAŞ DENİZCİLİK" is accepted, where it should be refused as another owner's name.

**4. An owner who has left is shown under their oldest spelling.** Remove Aegean Titan, and close December. In Aegean Atlas's form, change the owner to "KALLIS Maritime". Enter 1,000,000, close January, and remove her. Correct December to 5,000,000 and January to 2,000,000. Rule 5 of closing in README.md says that the latest spelling is shown, which is "KALLIS Maritime". Payouts lists their $117,780.95 under "Kallis Maritime".

**5. An owner can be given a name that shows as blank.** Rename Okafor Lines to a lone left-to-right mark (U+200E), as can come with pasted text. It should be refused, since a blank name is, and README.md says that characters which aren't drawn don't count. It's saved, and Payouts and the CSV pay $1,380,419.02 to an owner with no visible name. U+00AD and U+3164 are accepted too.

### For the owner to decide

- **Should a full browser go on warning?** The first save that fails says "Your changes couldn't be saved on this device". After Dismiss, I entered January's earnings and closed it, and each looked saved, with no further notice. A reload went back to December, without asking. README.md gives the limit of about 5 MB, but not this.
- **Should an owner who was picked from the list follow a rename?** In Jade Orchid's form, pick Okafor Lines from the list. Rename them to "Okafor Tankers" in another tab, and then save. She starts a fifth owner, Okafor Lines, with $652,129.43. That's rule 4 of renaming, but the desk picked an existing company, and isn't told.
- **Should there be a way to join two totals?** Change Niger Star's owner to "Okafor Tankers" in her own form, and close December. Renaming Okafor Lines to "Okafor Tankers" is then refused, as the ticket asks. So a company that was split like that, or by bugs 1 or 3, keeps two totals in History once a period has closed.
- **Should a file's record of renames be checked?** Close December and save to a file. Set December's `renamed` to `[{"from":"Okafor Lines","to":"Lim Brothers"}]`, a rename that the page would refuse. The file opens, History gives Lim Brothers $2,321,866.83 for 2026, and correcting December pays Okafor's adjustments to Lim Brothers. The statement itself still says Okafor Lines.
- **Should removing a ship warn of her share of the open period?** Remove Niger Star before closing December, and the $976,691.85 for her 31 days is shared among the other ships. The page only says that she was removed.
