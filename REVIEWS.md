# Reviews

## 8 January 2027, after caps were added (f97039a)

I tried about 130 expenses and 50 flats written by hand, and 60,000 jumbled lines, none of which
made it panic. On 5,000 made-up capped totals, the shares added up, none was over its cap, like
flats were within a paisa, and no larger flat paid less. In Chromium I started the next period twice
with a second tab open, got the closing sheet back from its copy, undid after that, opened a copy
that was cut short, filled the storage, and opened the bills to print for 1,000 flats and 12 capped
lines (12 s in all). All of that was right.

### Bugs

All three are misread sentences, seen on the page with no flag. The strip does give the misreading,
while the cursor is on that line. "The three flats" are A-101, A-102 and B-101, of 600, 400 and
1,000 sq ft.

**1. A count of floors or flats is read as one floor or one flat, which then pays for everyone.**

With the example's flats:

    Lift ₹48,500 shared equally among all 4 floors of wing B

- **Right:** a flag, as "all four floors" and "all 27 flats" get, or a share for each of those
  floors. "All 4 floors" can't mean just the 4th, and README says a sentence in doubt is flagged.
- **Seen:** B-401, B-402 and B-403 pay it all, about ₹16,167 each, and the other floors pay nothing.
  "Across 3 floors of wing A" likewise bills only the 3rd.

With these flats:

    1 Gala, ground floor, 300 sq ft, shop
    2 Rao, ground floor, 400 sq ft, shop
    3 Shah, 1st floor, 600 sq ft, 2 BHK
    4 Iyer, 1st floor, 450 sq ft, 1 BHK
    5 Nair, 2nd floor, 600 sq ft, 2 BHK
    6 Desai, 2nd floor, 900 sq ft, 3 BHK

| "Security ₹6,000 shared equally …" | Right, unless it's flagged | Seen |
|-|-|-|
| among all 6 flats | ₹1,000 each | Flat 6 pays ₹6,000 |
| among the 6 members | ₹1,000 each | Flat 6 pays ₹6,000 |
| except the 2 shops | Flats 3 to 6 pay ₹1,500 each | Shop 1 and flats 3 to 6 pay ₹1,200 each |
| among 3 BHK flats | Flat 6 pays ₹6,000 | Flat 3, a 2 BHK, pays ₹6,000 |

**2. A cap in brackets for some of the flats takes the charge off all the others.**

With the example's flats:

    Repair fund ₹2 per sq ft among all flats (shops at most ₹500 a flat)

- **Right:** a flag, since a cap can't be for just some of a line's flats. README says that brackets
  are flagged if ignoring them could change the meaning. Read as written, all 27 pay ₹36,920.
- **Seen:** only the two shops are billed, ₹1,000 in all, and the other 25 flats pay nothing.
  "Among wing A (shops at most ₹500 a flat)" does the same.

**3. A cap that lacks "a flat" or "per flat" is billed as the line's amount, or passed over.**

With the three flats:

| Line | Seen |
|-|-|
| Repair fund 50 paise per sq ft, at most ₹400 for each flat | ₹400 each, not ₹300, ₹200 and ₹400 |
| Repair fund 2 per sq ft, at most ₹1,500/flat | ₹1,500 each, not ₹1,200, ₹800 and ₹1,500 |
| Repairs, at most ₹500 each | ₹500 each, under the name "Repairs, at most" |
| Repair fund (at most 1,500/-) ₹2 per sq ft | B-101 pays ₹2,000 |

- **Right:** a flag on each, as the first gets when it ends with "per flat". The ticket says to flag
  a cap that lacks those words. README says that a cap is never taken for the line's amount or its
  name, and makes an exception only of one that isn't in rupees.

### For the owner to decide

I tried each of these, and none is flagged. All but the last are in README.

- **A cap on a shared total raises the other flats' bills.** On the three flats, ₹10,000 by area at
  most ₹3,500 a flat takes A-102 from ₹2,000 to ₹3,000. This is README's open question.
- **A cap in the name, with no rupee mark, does nothing.** "Fund (at most 1,500 a flat) ₹2 per sq
  ft" charges a 1,050 sq ft flat ₹2,100.
- **Money received can be billed as a charge.** "Cheque received ₹5,000 from A-101" and "Refund of
  deposit ₹500 to A-101" both add to A-101's bill.
- **The rule wins over the name.** "Wing B lift ₹900 shared among wing A" bills wing A, "Fee for
  rented flats ₹200 per flat except shops" bills 25 flats, and "Paint per flat ₹500 shared equally"
  and "3 tankers @ ₹1,800 shared equally" raise just ₹500 and ₹1,800. "Lift (except ground floor)
  ₹900 shared equally except shops" bills the ground floor's homes.
- **Who pays can be wider or narrower than was meant.** "Wing B and first floor" takes in wing A's
  first floor, "wing B except the ground floor plus rented flats" excepts the rented flats, and the
  22 in "except floors 1 and 22" does nothing.
- **A note in Accounts isn't counted.** "A-101 paid ₹500, and ₹200" counts ₹500, and "A-101 paid
  ₹150, 000" counts ₹150. "A-101 owes ₹100, interest" is arrears, and bears interest.
- **A slip in Flats can lose a charge.** A flat with "1 parkng" or "1 car-parking" has no parking,
  and "A-001, office, 300 sq ft" isn't listed as an office.
- **A limit on area says who pays, even where it's put like a cap.** On the three flats, "Repair
  fund ₹2 per sq ft, at most 800 sq ft" charges B-101 nothing, where ₹1,600 may have been meant.

I didn't try README's limits on a killed browser, or on a tab that has an older version of the page.

## 8 January 2027, a second look at the same code (578f276)

I looked where the first review didn't, all on the built page in Chromium. I printed the bills and
the summary to PDF, sorted the summary, read the spreadsheet's text, and typed with 1,000 flats
listed (under 0.15 s a key). I undid and redid 12 random sessions of editing, with Marathi, emoji
and an input method. I took 8 made-up societies through 5 periods each, and checked the interest and
balances in the spreadsheet and the totals of the printed and copied bills against my own sums. I
also tried about 250 lines written by hand, a killed browser, a tab on an older version, and a
blocked download. All was right but what follows. The first review's three bugs are still open.

### Bugs

**1. A bill that's printed to PDF has other households' balances hidden in its page.**

With the three flats, "Maintenance ₹10,000 shared by area" in Expenses, and these in Accounts:

    A-102 owes ₹75,000
    B-101 paid ₹500, cheque 104233

Click **Print bills**, and save just page 1, which is A-101's bill, as a PDF. Open it in Chromium,
select all, and copy.

- **Right:** only A-101's bill. Each bill has a page of its own so that it can go to that household,
  and the treasurer can't see that anything else is going with it.
- **Seen:** the page looks right, but its text has the whole summary too, including "A-102 Shah
  ₹2,000.00 ₹77,000.00" and "B-101 Desai ₹5,000.00 ₹4,500.00". If A-102's bill was open in the
  preview, A-101's page has that bill instead, with its ₹75,000 of arrears. With the example as it
  opens, all 27 households' names and amounts are in the pages of A-001 and A-002.

I made the PDFs with headless Chromium's print command, and not through its print dialog.

**2. "Wing A shops and flats" bills the whole society.**

With the example's flats, and no flag:

| Line | Right, unless it's flagged | Seen |
|-|-|-|
| Water tank ₹27,000 shared equally among wing A shops and flats | Wing A's 12 pay ₹2,250 each | All 27 pay ₹1,000 |
| Water tank ₹27,000 shared equally among the flats and shops in wing A | The same | All 27 pay ₹1,000 |
| Pest control ₹300 per flat for ground floor shops and flats | 6 pay, ₹1,800 in all | All 27 pay, ₹8,100 in all |

Nobody would name a wing or a floor and mean every flat, and README says that a sentence in doubt is
flagged. "Wing A flats and shops" and "ground floor flats and shops" do bill the right 12 and 6. The
second line passes even when it's named "Wing A water tank".

**3. When one group ends with a wing and the next begins with one, some of the flats are left out.**

With the example's flats, and no flag:

    Lift ₹42,000 shared equally among floors 1 to 3 of wing A and wing B floors 1 to 4

- **Right:** a flag, or ₹2,000 from each of 21 flats, as it is with "plus" in place of "and". The
  sentence names wing B's 4th floor, so no reading of it leaves that floor out.
- **Seen:** 18 flats pay about ₹2,333 each, and B-401, B-402 and B-403 pay nothing.

Likewise, "Drain ₹5,000 shared equally among shops in wing A and wing B ground floor flats" should
be ₹1,000 each from the two shops and B-001 to B-003. The shops pay ₹2,500 each, and wing B nothing.

### For the owner to decide

The first two are in README, and the first review hadn't tried them.

- **A tab on an older version wipes Accounts.** One space typed in a tab from before there were
  accounts (25bbf7d) erased every balance, and the newer tab gave no notice.
- **A killed browser loses recent typing.** A payment that was typed 10 s before was gone.
- **The next period starts even if its copy isn't saved.** With downloads blocked, the closing
  sheet's payments and notes were gone for good, and the page said nothing. The balances were right.
- **"Shop" or "rented" beside a name does nothing,** and isn't flagged. "A-001 Gala (shop), 300 sq
  ft" pays under "except shops", and "A-101 Rao (rented), 600 sq ft" misses a fee for rented flats.
- **Two payments on a line count as one.** "A-101 paid ₹500, A-102 paid ₹700" gives A-102 nothing,
  since the rest is A-101's note.
- **"Paid by" and "rebate" make charges.** "Maintenance ₹5,000 paid by B-101" adds ₹5,000 to that
  bill, and "Rebate (₹100) per flat" adds ₹100 to every bill.
- **"Each" always means each flat.** "Lift AMC ₹12,000 each for wings A and B" raises ₹3,24,000,
  where ₹24,000 may have been meant. "Among flats only" takes in the shops.
- **Ctrl+Z works behind Print bills and How to write.** It took out the payment that I'd just typed,
  and Ctrl+Y wouldn't bring it back until the dialog was closed.
- **A long bill's second page doesn't say whose it is.** With 20 charges on A4, that page has the
  total payable, but no flat's number or name.
