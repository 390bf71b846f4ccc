# Notes

## Open questions
- **What does "fit equally well" mean?** Exact ties are always reported. So is any history that
  the best one beats by no more than 100 to 1, since so small a lead is no reason to hide it.
- **Are "the archived digits" a number or a spelling?** They're taken as a number, so 12, 12.0 and
  12.00 are one value, and so are -0.0 and 0.0. Spreadsheets drop those zeros and signs.
- **What of a value that fits a candidate, but not its period's?** It's listed as a stray, apart
  from the values that fit none, and is explained by every candidate that can produce it.

## Rules that must always hold
1. Every original reading that I'm offered gives my archived value exactly when it's sent through
   its history, and no reading that would is left out.
2. The range that I'm given for a value holds every temperature that could have been archived as
   that value, under every history that's offered for it.
3. If histories fit equally well, I'm told of them all, whatever order I gave them in.
4. A value that fits no history is listed as I wrote it. No value is changed, moved or dropped.
5. Every value that fits a history is in exactly one period, and no other division of the series
   explains its digits better.
