# Notes

## Open questions about the spec
- **What are the grades, the plausible yields and the required tests?** The spec names none. The grades are the French ones, but the figures are ours and not a regulator's, so check them before real use.
- **How far does a positive test reach?** Here it condemns all of the plot's earlier harvests, however old. A negative test in the same season is taken for a second analysis and clears it, even after several positives, and though the sick vines might just have been pulled up in between.
- **How many grafts plausibly survive?** Here there's no limit, and a count of no survivors can later be raised to all of them.
- **Who registers a plot?** Here a registrar does. If growers did, one could take a neighbor's parcel, or hide who owns theirs. The registrar has to spell a reference one way, since AB12 and AB0012 count as two plots.
- **What if a password is lost?** Here it can't be reset, a grower's plots can't be moved to a new account, and a registrar can't be dismissed.
- **Does material step down a grade with each generation?** Here it doesn't. A plot's grade is the grade that its cuttings may claim.
- **Who hears an appeal, and for how long can one be made?** Here it's a second certifier, and 30 days. An office with one certifier can't settle any.
- **Can officials be trusted not to flood a record?** Here they are, since any limit on findings or orders could turn away the one that matters. A plot is saved whole, so with 10,000 long findings each new one holds up other writes for about 60 ms. The registrar can dismiss whoever does that.

## Rules that must always hold
1. A batch never ranks above its lowest-graded ingredient, however often the cuttings were sold or mixed.
2. Every cutting comes from an inspected plot, and no harvest is accepted beyond what that plot could plausibly yield.
3. Each graft uses exactly one cutting of each kind, and no cutting is used twice.
4. Labels never outnumber surviving vines, and no number is issued twice.
5. Nobody certifies a batch whose mother plot they own or inspected.
6. A certifier's order is lifted only by what it asked for or on appeal, and nobody hears an appeal against their own order.
7. Nobody else spends my cuttings, and other growers can't see my records.
8. A buyer is told the varieties of the mother plots, and gets just the cuttings that they asked for.
9. Whatever is declared or found is dated by the server's clock, so nothing can be backdated into another season.
10. However long a plot's or a batch's history is, an official's finding, downgrade or retest is still accepted.
11. Nobody with a stake in a plot can record a finding that improves its cuttings' grades or makes a label valid.
12. No expired cutting is ever grafted, however it was sold or mixed.
13. Only members admitted at the time declare purchases.

## Other rules
- A finding is never edited or removed. A new one corrects it.
- A plot never changes hands. A registrar may remove one only before its first finding.
- An account can't be deleted, since the register has to say who did what.
- A pending purchase reserves nothing. The seller's stock is looked at when they confirm it.
- An admitted member who has a lot's id may ask to buy from it, and so learns that it exists and who owns it.
- A lot that's used up or expired still admits its owner as a buyer.
- A bundle's parts may differ in how their variety is typed, and it takes the first part's spelling.
- A harvest or a confirmed purchase can't be withdrawn.
- A withdrawn label is valid again if its batch regains the grade. A surrendered one never is.
- A certifier can't take back their own order. The grower has to appeal.
