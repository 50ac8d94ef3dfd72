# Reviews

## 8 January 2027, after caps were added (f97039a)

I tried about 130 expenses and 50 flats written by hand, and 60,000 jumbled lines, none of which
made it panic. On 5,000 made-up capped totals, the shares added up, none was over its cap, like
flats were within a paisa, and no larger flat paid less. In Chromium I started the next period twice
with a second tab open, got the closing sheet back from its copy, undid after that, opened a copy
that was cut short, filled the storage, and opened the bills to print for 1,000 flats and 12 capped
lines (12 s in all). All of that was right.

### Bugs

All three are misread sentences, seen on the page with no flag. The strip does give the misreading,
while the cursor is on that line. "The three flats" are A-101, A-102 and B-101, of 600, 400 and
1,000 sq ft.

**1. A count of floors or flats is read as one floor or one flat, which then pays for everyone.**

With the example's flats:

    Lift ₹48,500 shared equally among all 4 floors of wing B

- **Right:** a flag, as "all four floors" and "all 27 flats" get, or a share for each of those
  floors. "All 4 floors" can't mean just the 4th, and README says a sentence in doubt is flagged.
- **Seen:** B-401, B-402 and B-403 pay it all, about ₹16,167 each, and the other floors pay nothing.
  "Across 3 floors of wing A" likewise bills only the 3rd.

With these flats:

    1 Gala, ground floor, 300 sq ft, shop
    2 Rao, ground floor, 400 sq ft, shop
    3 Shah, 1st floor, 600 sq ft, 2 BHK
    4 Iyer, 1st floor, 450 sq ft, 1 BHK
    5 Nair, 2nd floor, 600 sq ft, 2 BHK
    6 Desai, 2nd floor, 900 sq ft, 3 BHK

| "Security ₹6,000 shared equally …" | Right, unless it's flagged | Seen |
|-|-|-|
| among all 6 flats | ₹1,000 each | Flat 6 pays ₹6,000 |
| among the 6 members | ₹1,000 each | Flat 6 pays ₹6,000 |
| except the 2 shops | Flats 3 to 6 pay ₹1,500 each | Shop 1 and flats 3 to 6 pay ₹1,200 each |
| among 3 BHK flats | Flat 6 pays ₹6,000 | Flat 3, a 2 BHK, pays ₹6,000 |

**2. A cap in brackets for some of the flats takes the charge off all the others.**

With the example's flats:

    Repair fund ₹2 per sq ft among all flats (shops at most ₹500 a flat)

- **Right:** a flag, since a cap can't be for just some of a line's flats. README says that brackets
  are flagged if ignoring them could change the meaning. Read as written, all 27 pay ₹36,920.
- **Seen:** only the two shops are billed, ₹1,000 in all, and the other 25 flats pay nothing.
  "Among wing A (shops at most ₹500 a flat)" does the same.

**3. A cap that lacks "a flat" or "per flat" is billed as the line's amount, or passed over.**

With the three flats:

| Line | Seen |
|-|-|
| Repair fund 50 paise per sq ft, at most ₹400 for each flat | ₹400 each, not ₹300, ₹200 and ₹400 |
| Repair fund 2 per sq ft, at most ₹1,500/flat | ₹1,500 each, not ₹1,200, ₹800 and ₹1,500 |
| Repairs, at most ₹500 each | ₹500 each, under the name "Repairs, at most" |
| Repair fund (at most 1,500/-) ₹2 per sq ft | B-101 pays ₹2,000 |

- **Right:** a flag on each, as the first gets when it ends with "per flat". The ticket says to flag
  a cap that lacks those words. README says that a cap is never taken for the line's amount or its
  name, and makes an exception only of one that isn't in rupees.

### For the owner to decide

I tried each of these, and none is flagged. All but the last are in README.

- **A cap on a shared total raises the other flats' bills.** On the three flats, ₹10,000 by area at
  most ₹3,500 a flat takes A-102 from ₹2,000 to ₹3,000. This is README's open question.
- **A cap in the name, with no rupee mark, does nothing.** "Fund (at most 1,500 a flat) ₹2 per sq
  ft" charges a 1,050 sq ft flat ₹2,100.
- **Money received can be billed as a charge.** "Cheque received ₹5,000 from A-101" and "Refund of
  deposit ₹500 to A-101" both add to A-101's bill.
- **The rule wins over the name.** "Wing B lift ₹900 shared among wing A" bills wing A, "Fee for
  rented flats ₹200 per flat except shops" bills 25 flats, and "Paint per flat ₹500 shared equally"
  and "3 tankers @ ₹1,800 shared equally" raise just ₹500 and ₹1,800. "Lift (except ground floor)
  ₹900 shared equally except shops" bills the ground floor's homes.
- **Who pays can be wider or narrower than was meant.** "Wing B and first floor" takes in wing A's
  first floor, "wing B except the ground floor plus rented flats" excepts the rented flats, and the
  22 in "except floors 1 and 22" does nothing.
- **A note in Accounts isn't counted.** "A-101 paid ₹500, and ₹200" counts ₹500, and "A-101 paid
  ₹150, 000" counts ₹150. "A-101 owes ₹100, interest" is arrears, and bears interest.
- **A slip in Flats can lose a charge.** A flat with "1 parkng" or "1 car-parking" has no parking,
  and "A-001, office, 300 sq ft" isn't listed as an office.
- **A limit on area says who pays, even where it's put like a cap.** On the three flats, "Repair
  fund ₹2 per sq ft, at most 800 sq ft" charges B-101 nothing, where ₹1,600 may have been meant.

I didn't try README's limits on a killed browser, or on a tab that has an older version of the page.
