# Charge Sheet

Charge Sheet is a page for the treasurer of a Mumbai housing society. You list the flats and write a
sentence for each expense, and every flat gets a bill that's exact to the paisa, with Indian digit
grouping and its total in words. The page can also keep what each flat owes and has paid. It has no
server, so your sheet is kept in your browser.

## Making a month's bills

The page is written in Stet, whose pages are experimental, and it has only been tried in Chromium.

    stet run --watch       # serves the page, and prints its address
    stet test --scripts    # runs the tests, which need Chromium
    stet prove             # proves the claims
    stet release           # writes the site to site/dist

The page opens on an example society of 27 flats. To begin your own, choose **File**, **Start your
own society** and then **Replace**. Type these lines in **Flats**:

    A-101 Kulkarni, 600 sq ft, 1 parking
    A-102 Shah, 400 sq ft
    B-101 Desai, 1,000 sq ft, 2 parking

Type these in **Expenses**:

    Maintenance ₹10,000 shared by area
    Security ₹1,000 shared equally
    Lift repairs ₹900 shared equally among wing A
    Parking ₹400 per parking space

**Bills** then has these three bills:

| Flat | Maintenance | Security | Lift repairs | Parking | Total payable |
|-|-:|-:|-:|-:|-:|
| A-101 Kulkarni | ₹3,000.00 | ₹333.34 | ₹450.00 | ₹400.00 | ₹4,183.34 |
| A-102 Shah | ₹2,000.00 | ₹333.33 | ₹450.00 | | ₹2,783.33 |
| B-101 Desai | ₹5,000.00 | ₹333.33 | | ₹800.00 | ₹6,133.33 |

Put the cursor on a sentence to light up the flats that pay it, and to see in the strip under the
building how it was understood. Click a flat for its bill, and a charge for how it was worked out.
**How to write** shows what a line can say.

Fill in **Letterhead**, and choose **Print bills**. You can also copy a bill as a message, or use
**File** to download a spreadsheet or save a copy. As payments come in, write them in **Accounts**,
and when the month is over, choose **File** and **Start the next period**.

## What's proved

The proofs don't know what your words mean. They begin with what was read from a line, and end
before anything is drawn. So a sentence that's misread is still billed, exactly as it was read. The
proofs cover calls that return, and the limits on an amount, an area, a floor and the interest are
checked as each is read.

**The lines** ([register.stet](site/src/register.stet), [ledger.stet](site/src/ledger.stet) and
[accounts.stet](site/src/accounts.stet))

- A line is passed over only if it's blank or begins with a "#" that stands alone. Every other line
  is either used once, for just what was read from it, or flagged once.
- A flat's line that can be read is flagged only if that flat is already listed, and no two listed
  flats have the same number.
- An expense that can be read is flagged in just the four cases under [Sharing](#sharing).
- A line of Accounts that can be read is flagged only if it's a second interest line. One that's
  counted for a flat is for a listed one.

**Who pays** ([payers.stet](site/src/payers.stet) and [title.stet](site/src/title.stet))

- A rule covers just the flats that meet every condition of some group that it includes, and that
  aren't excepted. Any other flat pays nothing.
- A billed rule names no wing, flat or feature that isn't in the list, apart from parking. Each of
  its exceptions matches an included flat, and each flat that it excepts by name is an included one.
- A flat that a billed rule names by number meets all the conditions that go with that number. So
  one whose number was read after "except" never has that charge on its bill.
- An expense whose name mentions a wing is billed only if its rule names a wing or a flat before any
  "except", or covers every flat. One whose name excepts some flats is billed only if its rule lets
  some flat off. One that's named as just a payment, a credit or arrears is never billed. Noticing
  those words in a name is only tested, as is that "all flats" has to be written out.

**The shares** ([sharing.stet](site/src/sharing.stet), [apportion.stet](site/src/apportion.stet) and
[capping.stet](site/src/capping.stet))

- The shares of each expense add up to it exactly, and flats that its rule treats alike differ by at
  most one paisa. No share is negative, or over its line's cap.
- Where no flat is capped, each share is less than a paisa from its exact value.
- Shares are rounded as [Sharing](#sharing) says. Which flats are capped, and what the others then
  pay, are as [Caps](#caps) says.

**The bills** ([ledger.stet](site/src/ledger.stet), [statement.stet](site/src/statement.stet) and
[money.stet](site/src/money.stet))

- Every flat has a bill, with its own share of each expense that it pays and no other charge. The
  total is the sum of the charges, and all the bills add up to all the billed expenses.
- A flat's balance is its charges, its own lines in Accounts and its new interest, and nothing else.
  A balance above zero is payable, and one below zero is in advance.
- New interest is on the arrears less any advance, to the nearest paisa with halves up. That it uses
  the interest line's rate and months, and that there's none without that line, are only tested.
- An amount in figures has that amount's digits, in Indian grouping, with two places of paise.
- An amount in words reads back as that amount, by the separate reader in
  [cheque.stet](site/src/cheque.stet). That it's the usual wording is only tested.

**The next period** ([period.stet](site/src/period.stet))

- What's carried for a flat comes to exactly its closing balance. Money settles interest first, what
  interest is left stays interest, and the arrears never grow by more than the period's charges. The
  closing balances are worked out afresh, and that they're the ones on the bills is only tested.
- That the new lines of Accounts say just those amounts is checked on every call, by reading them
  back. Their order, and that the interest line is kept, are only tested.
- It's refused for the two reasons under [The next period](#the-next-period), and for no other.
  Counting the flagged lines is only tested.
- The expenses, the flats and the letterhead stay, apart from "Bills are for" and "Due by".

**What's shown** ([explanation.stet](site/src/explanation.stet) and
[elevation.stet](site/src/elevation.stet))

- The numbers in a charge's working agree with the flat's share: its area or count, the divisor, the
  exact answer with its digits and "…", how many flats pay, how many paise are left over, and
  whether this flat takes one.
- So do the numbers for a cap: whether the flat is capped, what it would have paid once earlier
  flats were capped, and how much those flats left to share. The figure after "With no cap, this
  flat would pay" is only tested, as is putting any of these numbers into sentences.
- A flat is picked to be lit just if it pays the expense, and with its own share.

**Your sheet** ([app.stet](site/src/app.stet), [books.stet](site/src/books.stet) and
[sheet.stet](site/src/sheet.stet)), assuming Stet's experimental model of a page

- **File** replaces your sheet only after you've agreed, and changes it in no other way.
- It opens the next period only after it has begun to download a copy, and has found no change from
  another tab. What's in that copy, and how a change is found, are only tested.
- An undo saves only by writing one part, and writing one part leaves the others as they were.

## What's only tested

- Reading a line is only tested: that a well-written one can be read at all, which flat or rule it
  gives, that no number is billed unless it's marked as rupees, and that no line makes the page
  panic or hang. [whole_sheet.tests](site/src/whole_sheet.tests) and
  [whole_accounts.tests](site/src/whole_accounts.tests) make up sheets, and compare their bills with
  a plain model's.
- So is flagging a sentence that's in doubt, such as a misworded cap or "wing A shops and flats".
  [cap_phrase.tests](site/src/cap_phrase.tests) and
  [payers_doubts.tests](site/src/payers_doubts.tests) cross the ways to write each.
- So is all that the page draws, prints, saves or exports. That includes the wording of the flags,
  the strip and the workings, which expense the cursor is on, where each window is, marking bills as
  drafts, and the totals of the balances.
- That a printed bill holds nothing of another household's is tested by
  [printed_bills.mjs](test/printed_bills.mjs), which reads each page of a PDF. It uses Chromium's
  print command, and not its print dialog.
- Which part an undo goes to, which text it brings back, and when it starts afresh are compared with
  a plain model in [books.tests](site/src/books.tests).
- That the page keeps up with each edit is tested by [typing.tests](site/src/typing.tests), which
  compares it with a page that has just been opened on the same text.
- [typing_work.mjs](test/typing_work.mjs) counts the calls that each key takes. It tests that a key
  has another part read again only if it's on a listed flat's line, and that with up to 1,280 flats,
  a key of a flat that's still left out costs what a remark's does. No test measures time.

## Rules that must always hold

1. The shares of each expense add up to it exactly, to the paisa, whether or not it has a cap.
2. Flats that a rule treats alike differ by at most one paisa.
3. An expense that matches no flat is flagged, and never silently dropped.
4. No flat is charged more on a line than that line's cap, and a line with no cap is billed by its
   rule alone.
5. A cap that's written in any of the words under [Caps](#caps) is never billed as the line's
   amount.
6. A flat's line in Accounts never changes any share of an expense, or another flat's balance.
7. Interest is never charged on interest, however many periods pass.
8. Starting the next period neither loses nor makes a paisa: each flat's balance brought forward is
   exactly its closing balance.
9. A flat's printed bill never holds another household's name, charges or balance, seen or unseen.
   The one exception is a flat or a name that you wrote in a sentence, which each charge quotes.
10. After every key, the lines, the flags, the strip, the bills and the spreadsheet show what's now
    written.

The sections below give the other rules, for each part of the page. Their **limits** are things that
get no flag or warning, and any figures in them are for the example society.

## Every line

- A line that's blank, or begins with `#` and a space, is a remark.
- A line that can't be read or is in doubt is flagged, and counts for nothing. Bills are marked as
  drafts while anything is flagged.
- An amount is from ₹0 to ₹100 crore, and has to be marked as rupees, with ₹, Rs or INR before it,
  or "rupees" or "/-" after it.
- A decimal point needs a digit before it and one or two after, so "₹.75" and "₹48.500" are flagged.

## Flats

    B-202 Imran Merchant, 610 sq ft, no parking, 3 taps, rented

A line has a flat's number, its household's name if you like, and then details with commas between
them. It needs an area. Any other count or word is your own, and an expense can go by it. An area or
a count is at most 1,00,000. A flat can be listed only once. One that's flagged is left out, so the
others share its part until it's fixed.

- **The number gives the floor.** 1203 is on the 12th, and 001 and G1 are on the ground. A shorter
  number needs its floor written out. The top floor is the 99th.
- **The wing comes first in the number,** or is given as ", wing B". "101-B" and "101, B wing" are
  flagged, as is any line that has the word "wing" and gives none. A wing's name can't have three
  digits, or any sign but a dash.
- **A joined flat is flagged** until it's listed under one number or on two lines. That's two doors
  of three or more digits each, joined by "/", a dash, "&" or "+", as in A-101/102. A-G1/G2 and
  A-101/2 are flagged too.
- **A comma ends the household's name,** except in the second cell of a pasted row that has two or
  more tabs. That whole cell is the name, even if it's "Shah, 4 taps".
- **A household that's named just "shop" or "rented" is flagged,** and so is a pasted "Shah,
  rented", unless the line also gives that word as a detail.
- **A number with no unit goes by its place,** counting by commas and tabs. In the third place it's
  the area, and in the fourth it's the parking. So "A-101 Shah, rented, 650, 2" has 650 sq ft and 2
  parking spaces, but "A-101 Shah, 650, 2" is flagged.
- **A pasted row's fourth cell is its parking,** counting by tabs alone. "Yes" or "Y" is one space,
  and "No", "N", "Nil", "-" or nothing is none, in either case. A number, "2 parking" or "no
  parking" will do too, and after those you can type more details. Anything else flags the row.
- **A plural counts with its singular,** as with "1 AC" and "2 ACs". That goes by English spelling,
  and the few irregular words in [nouns.stet](site/src/nouns.stet).

### Limits of Flats

- A-1 and A-001 are two flats, since shop 1 and flat 001 can both exist. A-11/12 is door 12 in a
  wing A-11, and G1/G2 is in a wing G1.
- Some joined flats are listed as the first alone. "A-G1 & G2" is A-G1, and "A-101 and 102 Shah,
  1,300 sq ft" is A-101, whose household is "and 102 Shah".
- A name that comes after a detail is a word of your own. "101, wing A, Kulkarni, 650 sq ft" lists
  A-101 with the word "kulkarni", and with no household's name.
- "1 parkng" and "1 car-parking" are words of your own too, so that flat pays for no parking. So is
  a "Yes" outside a pasted row's fourth cell, as in "A-101, Shah, 650, Yes".
- Any other word in the name's place is the household's name, as in "A-001, office, 300 sq ft".
- "Shop" or "rented" beside a name does nothing. "A-001 Gala (shop), 300 sq ft" pays under "except
  shops", and "A-101 Rao (rented), 600 sq ft" misses a fee for rented flats.

## Expenses

    Lift repairs ₹48,500 shared equally among wing B above the ground floor

A sentence has a name, an amount, a way of sharing, who pays, and perhaps a cap. Every flat pays
unless it says otherwise. Not every misreading can be caught, so glance at the strip.

### The name

- **A name that's just a payment, a credit or arrears is flagged,** and pointed to Accounts. That's
  one with only the words refund, payment, paid, received, credit, discount, advance and arrears,
  singular or plural.
- **A name that points to some flats is flagged if the sentence doesn't say who pays.** That's one
  with a listed flat's number, "wing", "floor", "flats", "shops" or "except". "Per flat" and "each
  flat" don't say who pays.
- **A name that has the word "wing" is flagged** unless the words for who pays name a wing or a flat
  before any "except", or are just "all flats", "everyone" or the like. That goes for "Lift (except
  wing A)" too, even "among all flats except wing A", so reword such a name.
- **An exception in the name lets nobody off,** so "Lift (except ground floor)" is flagged unless
  the words for who pays have an exception too. That's any name with "except", "excluding", "other
  than" or "but not", and later "floor", "wing", "flat", a listed flat's number or a word that flats
  are listed with, or a plural of one. "Excluding GST" passes.

### The amount

- **If its only mark comes after it,** it has to be the line's first number, and just before
  "shared", "per" or the like. So "Lift 500/- for A-101" is flagged. So is an amount that's stuck to
  a word, as in "Lift-48,500/-" or "INR48,500".
- **A dash that touches the amount is a minus sign,** unless it comes straight after a letter, a
  digit, ":", ")", "." or "-". So "Refund (-₹500)" is flagged, while "Lift - ₹500", "Lift-₹500" and
  "Lift:-₹500" are billed.
- **The page doesn't do sums.** It asks for the worked-out amount when a percentage ("%", "percent"
  or "per cent") has "of" or "on" after it and before the amount, or when the amount comes straight
  after a number and "x", "×", "\*" or "@". That covers "18% x", but not a label such as "Q1 @" or
  "B-202 @".

### Sharing

- **A total** is shared equally, by area or by a count. Its leftover paise go one each to the flats
  that lost most in rounding down, and on a tie to those listed first. So two identical flats' whole
  bills can differ by a paisa for each expense.
- **A rate,** such as ₹0.75 per sq ft, is rounded to the nearest paisa for each flat, and the
  expense is the sum of those. It goes after its amount, so "Maintenance per sq ft ₹3.50" is
  flagged.
- **A sentence that can be read is still flagged in four cases:**
  - It matches no flat.
  - None of its flats has what it goes by, such as parking.
  - It's a rate whose charges come to over ₹100 crore, after any cap.
  - It's a total that its flats can't raise, even if each pays the cap.

### Who pays

"And" adds flats, unless it goes on describing the same ones, and "plus" always begins a separate
group. So "wing A and wing B above the ground floor" leaves out both ground floors, and with "plus"
it takes all of wing A. These are flagged:

- **A wing, flat or word that isn't in Flats,** apart from parking.
- **An exception that takes no flat away.** Each flat that's named after "except" has to be an
  included one, so "wing B except B-101 and A-102" is flagged. In a list of floors or wings, it's
  enough that one of them takes a flat away.
- **Words beside a list of flats that aren't true of each one,** as in "except B-101 and B-202
  (rented)", unless both are rented.
- **A comma that may or may not add flats,** as in "wing B, first floor", or in "shared by shops,
  wing A and B-101", where the shops may be payers or the measure.
- **Brackets that would change the meaning if they were ignored,** as in "wing A (shops and rented
  flats)" or "all flats (except shops) in wing B", and the last of those with commas.
- **A floor that's in doubt,** as in "shared from the 1st floor", "above the ground and first
  floors", or "flat 3 and the ground floor" where there's a flat 3. For "between the 1st and 4th
  floors", which is fine in a name, write "among floors 1 to 4" or "among floors 1 and 4".
- **A number that may be a count,** as in "all 4 floors", "except the 2 shops" or "3 BHK flats".
  That's a lone number in bare digits, just before "floors", "flats", "households", "members",
  "flat", "household" or a word that flats are listed with. It isn't lone if it ends a list or a
  range, or follows "flat", "shop", "floor" or "wing". An opening bracket parts two words, so "per
  flat (3 BHK)" is flagged, and "except 2 (shop)" isn't.
- **Things that any flat has more than one of,** as in "among parking spaces" or "among all taps".
  Write "shared by parking" or "among flats with parking". After "except", they mean the flats.
- **A bare "flats" beside a wing or a floor,** as in "wing A shops and flats", since it would be
  every flat. That's "flats", "all flats", "members" or the like, anywhere in a list with "and" or
  "&". Write just "wing A".
- **Two wings that may each have words of their own,** as in "shops in wing A and wing B ground
  floor flats", after "except" too. That's two that each have the word "wing", joined by "and" or
  "&", with a floor or a word that flats are listed with both before and after them. Write "plus",
  or "wings A and B" for one list.

### Caps

    Repair fund ₹2 per sq ft, at most ₹1,500 a flat

Any expense can end with a cap, after who pays and any exception. Its comma is optional, and "per
flat" will do for "a flat". It's for that line alone, and for the whole flat, however many parking
spaces or taps it has. "Flats of at most 600 sq ft" isn't a cap, and says who pays.

- **A flat whose rounded charge would be over the cap pays exactly the cap.** One that comes to just
  the cap isn't capped.
- **A rate** raises that much less, and no other flat's charge changes.
- **A total** is raised in full. What the capped flats don't pay is shared among the line's other
  flats by the same rule, and any that then go over are capped in turn. So ₹10,000 on 600, 400 and
  1,000 sq ft, at most ₹4,000 a flat, is ₹3,600, ₹2,400 and ₹4,000, and the first two pay more than
  they would with no cap.
- **A line is flagged** if it has two caps or more words after its cap, or if the cap lacks "a
  flat".
- **Any other rupees straight after a cap's words are flagged,** wherever they are in the line, and
  the flag shows how to write a cap. The words are "at most", "max", "maximum", "up to", "upto",
  "capped at" and "not more than". A colon, a dash, "=", "@", "(", "of", "is" or "rupees" may come
  between, as in "maximum of ₹500". So "Repairs, at most ₹500 each" is flagged, while "Dues up to
  March" and "Stickers (at most 2 per flat)" are just names.

### Limits of Expenses

- **A name can say more than its rule does, and the rule is what's billed.** "Tower B lift ₹900
  shared equally" bills both wings, and "Wing B lift ₹900 shared among wing A" bills wing A. "Fee
  for rented flats ₹200 per flat except shops" bills 25 flats. "Paint per flat ₹500 shared equally"
  raises ₹500, and "3 tankers @ ₹1,800 shared equally" raises ₹1,800. "Lift (except ground floor)
  ₹900 shared equally except shops" bills the ground floor's homes.
- **A payment or a refund under any other name is billed as a charge.** "Cheque received ₹5,000 from
  A-101" and "Refund of deposit ₹500 to A-101" both bill A-101. "Maintenance ₹5,000 paid by B-101"
  bills B-101, and "Rebate (₹100) per flat" adds ₹100 to every bill.
- **"Each" always means each flat, and a shop is a flat.** "Lift AMC ₹12,000 each for wings A and B"
  raises ₹3,24,000, and "among flats only" takes in the shops.
- **A group may reach further than was meant.** "Wing B and first floor" takes in wing A's first
  floor, "wing A flats and shops" every wing's shops, and "wing A shops or flats" every flat. "Wing
  B except the ground floor plus rented flats" excepts the rented flats.
- **Wings can be one list where two groups were meant,** if they're joined by "or" or just a comma,
  share one "wing", or have only an area on one side. "Floors 1 to 3 of wing A and B floors 1 to 4"
  leaves out wing B's 4th floor.
- **Two wings are one list after "as per", even if each has words of its own.** "Lift ₹900 shared as
  per shops in wing A and wing B ground floor flats" charges just the shops A-001 and A-002, ₹450
  each. With "by" in place of "as per", it's flagged, and told to write "plus".
- **A count that isn't lone is taken for a floor or a flat.** "B wing 4 floors" is just the 4th, as
  is "all 4 floor of wing B", and "the ground floor and 3 floors" leaves out the 1st and 2nd.
- **A part of a rule may do nothing.** "Except floors 1 and 22" passes, though there's no 22nd. So
  does an empty group among several included ones, or excepting a flat that has none of what the
  rule goes by.
- **A cap in the name that isn't in rupees does nothing.** "Fund (at most 1,500 a flat) ₹2 per sq
  ft" bills B-103 ₹2,100.
- **A cap in other words can be billed as the amount.** "Repairs, no more than ₹500 per flat" and
  "Repairs (max) ₹500 per flat" charge every flat ₹500.
- **A cap in brackets for some of the flats takes the charge off the others.** "Fund ₹2 per sq ft
  among all flats (shops at most ₹500 a flat)" bills only the two shops.
- **A limit on area says who pays, even where it's put like a cap.** "Fund ₹2 per sq ft, at most 800
  sq ft" charges a larger flat nothing.

## Accounts

    A-101 owes ₹5,000
    A-101 owes ₹100 interest
    B-101 has ₹1,000 in advance
    A-102 paid ₹1,500, cheque 104233
    B-101 credited ₹500, bought the pump's belt
    Interest 21% a year for 1 month

These are the only kinds of line, and the first three are brought forward from earlier periods.

- **A flat's line** begins with just the number of one listed flat, and may end with a comma and a
  note for its bill. A flat's lines add up, in any order. One that's listed twice keeps its account,
  as it keeps its bill. "A-101 paid ₹1, 500" is flagged, since its note may be the rest of its
  amount.
- **Interest** is simple, at 0 to 100% with up to two decimals, for 1 to 12 whole months. It's
  charged on the arrears brought forward, less any advance brought forward, and is rounded to the
  nearest paisa, halves up. This period's charges bear none, and its payments and credits don't
  lessen it. The first interest line that can be read is the one that counts, and any other is
  flagged.

### Limits of Accounts

- A note is only shown. "A-101 paid ₹500, and ₹200" counts ₹500, and "A-101 paid ₹500, A-102 paid
  ₹700" gives A-102 nothing. "A-101 owes ₹100, interest" is arrears, which bear interest.
- A space after a comma can cut an amount short. "A-101 paid ₹150, 000" counts ₹150, and "A-101 paid
  ₹1, 12, 340" counts ₹1, with the note "12, 340".

## Bills, the summary and printing

- **A bill** has its charges, and its balance as "Total payable". If its flat has lines in Accounts,
  a subtotal, those lines and any new interest come in between. A flat that's ahead has ₹0.00
  payable, and is told its advance.
- **A capped charge's working** shows what it would have been, and the cap, on screen and in print.
  The strip gives the cap, and how many flats are capped. All else uses the charge as it's billed.
- **The summary's "Bill" and the spreadsheet's "Total"** are this period's charges alone. If
  Accounts has more than remarks, the summary adds each flat's balance, and the totals due and in
  advance. The spreadsheet then adds Brought forward, Interest, Paid, Credited and Balance, with an
  advance as a negative number.
- **Print bills** starts each flat's bill on a page of its own.

### Limits of printing

- A long bill's second page doesn't say whose it is. With 20 charges on A4, it has the total
  payable, but no flat's number or name.

## The next period

- **Start the next period** refuses while any line is flagged, or if it would carry an amount over
  ₹100 crore. Otherwise it asks, downloads a copy of the closing sheet, and clears "Bills are for"
  and "Due by". If another tab changes the sheet while you're being asked, it isn't started.
- **Accounts becomes** the interest line, and each flat's arrears, unpaid interest or advance.
  Advances, payments and credits settle interest first, and unpaid charges join the arrears. Remarks
  and notes stay only in the downloaded copy.

### Limits of the next period

- It starts even if the browser blocks the copy's download. The balances are carried, but the
  closing sheet's payments and notes are then lost.

## Saving and undo

- **Expenses, Flats and Accounts each have their own undo,** of up to 1,000 steps, which outlasts a
  visit to another part. Ctrl+Z undoes, and Ctrl+Shift+Z or Ctrl+Y redoes, in just the part that's
  open, and the result is saved. A run of typing is one step. Use the keys, since the browser's own
  menus may show Undo and Redo greyed out.
- **Undo starts afresh** on a reload, when **File** replaces the sheet or starts the next period, or
  when another tab changes it. So it never brings back a replaced sheet's text.
- **A kept sheet that can't be read** gives way to the example, with a notice that offers its exact
  text to download. The notice outlasts edits and reloads until it's dismissed. If nothing has been
  saved over that text by then, the notice is back when the page next opens.

### Limits of saving and undo

- Ctrl+Z works behind **Print bills** and **How to write**, and Ctrl+Y may not until they're closed.
- A tab that's open on a version of the page that has no Accounts drops them when it saves, with no
  notice in any tab, so reload it first.
- A browser that's killed can lose the last minute's typing, so save a copy now and then.

## Stet's parts

The page uses the look, data_table, panes, tabs, menus, dialog, toasts, tooltips, shortcuts, undo
and icons. It leaves these out:

- code_view's `CodeField` doesn't wrap lines, can't color the parts of a sentence, and has no margin
  for totals. [editor.stet](site/src/editor.stet) is used instead.
- data_table draws the summary, but not a bill's charges, which are a list whose items open.
- A toast goes once its button is pressed, so the notice of an unreadable sheet is the look's alert.
- uploads is a queue for sending files. Opening a saved copy only reads one, from a menu item.
