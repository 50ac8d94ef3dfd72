# Charge Sheet

A page for the treasurer of a Mumbai housing society. List the flats, write a sentence for each
expense, and every flat gets a bill, with Indian digit grouping and its total in words.

    A-101 Anil Kulkarni, 650 sq ft, 1 parking, 4 taps
    B-202 Imran Merchant, 610 sq ft, no parking, 3 taps, rented

    Lift repairs ₹48,500 shared equally among wing B above the ground floor
    Property tax ₹1,12,340 shared by area
    Parking ₹400 per parking space

Put the cursor on a sentence to light up the flats that pay it. Click a flat for its bill, and a
charge for how it was worked out. **How to write** shows what a sentence can say. Bills can be
printed, copied as a message or downloaded as a spreadsheet. There's no server: the sheet is kept in
your browser, and **File** saves a copy or starts your own society.

**Accounts** keeps what each flat owes and has paid, and **File** starts the next period from it.

It's written in Stet, whose pages are experimental, and has only been tried in Chromium.

    stet run --watch       # serves the page
    stet test --scripts    # runs the tests, which need Chromium
    stet prove             # proves the claims
    stet release           # writes the site to site/dist

## Printing

**Print bills** starts each flat's bill on a page of its own. A charge quotes its sentence, along
with any flat or name that you wrote in it. Apart from that, this must always hold:

- A flat's printed bill never holds another household's name, charges or balance, seen or unseen.

## Caps

    Repair fund ₹2 per sq ft, at most ₹1,500 a flat
    Painting ₹10,000 shared by area among wing A, at most ₹8,000 a flat

Any expense can end with a cap, after who pays and any exception. Its comma is optional, "per flat"
will do for "a flat", and its amount is written and limited like any other. It's for that line
alone, and for the whole flat, however many parking spaces or taps it has.

- **A flat whose charge would be over the cap pays exactly the cap.** That goes by the rounded
  charge, and one that comes to just the cap isn't capped.
- **A rate** raises that much less, and no other flat's charge changes.
- **A shared total** is still raised in full. What the capped flats don't pay is shared among the
  line's other flats by the same rule, and any that then go over are capped in turn. So ₹10,000 on
  600, 400 and 1,000 sq ft, at most ₹4,000 a flat, is ₹3,600, ₹2,400 and ₹4,000, and the first two
  pay more than they would with no cap.
- **A total that's more than its flats can pay** under the cap is flagged, and none of it is billed.
- **A capped charge's working** shows what it would have been, and the cap, on screen and in print.
  The strip gives the cap, and how many flats are capped. All else uses the charge as it's billed.
- **A line is flagged** if it has two caps or more words after its cap, or if the cap is negative,
  isn't marked as rupees, or lacks "a flat". "Flats of at most 600 sq ft" still says who pays.
- **Any other rupees straight after a cap's words are flagged,** wherever they are in the line, and
  the flag shows how to write a cap. The words are "at most", "max", "maximum", "up to", "upto",
  "capped at" and "not more than". A colon, a dash, "=", "@", "(", "of", "is" or "rupees" may come
  between, as in "maximum of ₹500". So "Repairs, at most ₹500 each" is flagged, while "Dues up to
  March" and "Stickers (at most 2 per flat)" are just names.

These must always hold:

- No flat is ever charged more on a line than that line's cap.
- A cap written in any of those words is never billed as the line's amount.
- The shares of a capped line add up to it exactly, as any other's do.
- A line with no cap is billed by its rule alone, just as it was before there were caps.

## Accounts

    A-101 owes ₹5,000
    A-101 owes ₹100 interest
    B-101 has ₹1,000 in advance
    A-102 paid ₹1,500, cheque 104233
    B-101 credited ₹500, bought the pump's belt
    Interest 21% a year for 1 month

The first three are brought forward from earlier periods. Each of the first five names one listed
flat, and may end with a comma and a note for its bill. A flat's lines add up, in any order. Any
other line is flagged and counts for nothing, as is any interest line after the first.

- **Interest** is simple, at 0 to 100% with up to two decimals, for 1 to 12 whole months. It's
  charged on the arrears brought forward, less any advance brought forward, and rounded to the
  nearest paisa, halves up. Old interest and this period's charges bear none, and this period's
  payments and credits don't lessen it.
- **A bill** has its charges and their subtotal, its account's lines, any new interest, and the
  balance as "Total payable". A flat that's ahead has ₹0.00 payable, and is told its advance.
- **The summary** adds each flat's balance, and the totals due and in advance. The spreadsheet adds
  Brought forward, Interest, Paid, Credited and Balance, with an advance as a negative number.
- **Start the next period** refuses while any line is flagged, or if it would carry an amount over
  ₹100 crore. Otherwise it asks, downloads a copy of the closing sheet, and clears "Bills are for"
  and "Due by". Accounts becomes the interest line, and each flat's arrears, unpaid interest or
  advance. Advances, payments and credits settle interest first. Unpaid charges join the arrears,
  and unpaid interest stays interest.
- **An expense is flagged, and pointed to Accounts,** if its name has only the words refund,
  payment, paid, received, credit, discount, advance and arrears, singular or plural.

These must always hold:

- Starting the next period neither loses nor makes a paisa: each flat's balance brought forward is
  exactly its closing balance.
- Interest is never charged on interest, however many periods pass.
- A flat's account line never changes any share of an expense, or another flat's balance.

## Limits

These get no flag, so glance at the strip under the building. The figures are for the example's
flats.

- **A name can say more than its rule does, and the rule is what's billed.** "Tower B lift ₹900
  shared equally" and "Wing B lift ₹900 shared among wing A" bill wing A. "Fee for rented flats ₹200
  per flat except shops" bills 25 flats. "Paint per flat ₹500 shared equally" raises ₹500, and "3
  tankers @ ₹1,800 shared equally" ₹1,800. "Lift (except ground floor) ₹900 shared equally except
  shops" bills the ground floor's homes.
- **A cap in the name that isn't in rupees does nothing.** "Fund (at most 1,500 a flat) ₹2 per sq
  ft" bills B-103 ₹2,100.
- **A cap in still other words can be billed as the amount.** "Repairs, no more than ₹500 per flat"
  and "Repairs (max) ₹500 per flat" charge every flat ₹500.
- **A cap in brackets for some of the flats takes the charge off the others.** "Fund ₹2 per sq ft
  among all flats (shops at most ₹500 a flat)" bills only the two shops.
- **A limit on area says who pays, even where it's put like a cap.** "Fund ₹2 per sq ft, at most 800
  sq ft" charges a larger flat nothing.
- **A payment or a refund under any other name is billed as a charge.** "Cheque received ₹5,000 from
  A-101" and "Refund of deposit ₹500 to A-101" both bill A-101. "Maintenance ₹5,000 paid by B-101"
  bills B-101, and "Rebate (₹100) per flat" adds ₹100 to every bill.
- **A note in Accounts is only shown.** "A-101 paid ₹500, and ₹200" counts ₹500, "A-101 paid ₹150,
  000" counts ₹150, and "A-101 paid ₹500, A-102 paid ₹700" gives A-102 nothing. "A-101 owes ₹100,
  interest" is arrears, which bear interest.
- **"Each" always means each flat, and a shop is a flat.** "Lift AMC ₹12,000 each for wings A and B"
  raises ₹3,24,000, and "among flats only" takes in the shops.
- **"Wing B and first floor"** takes in wing A's first floor. "Wing B except the ground floor plus
  rented flats" excepts the rented flats.
- **"Wing A flats and shops"** takes in every wing's shops, and "wing A shops or flats" every flat.
- **Wings can still be one list where two groups were meant,** if they're joined by "or" or just a
  comma, share one "wing", or have only an area on one side. "Floors 1 to 3 of wing A and B floors 1
  to 4" leaves out wing B's 4th floor.
- **A count that isn't lone is taken for a floor or a flat.** "B wing 4 floors" is just the 4th, as
  is "all 4 floor of wing B", and "the ground floor and 3 floors" leaves out the 1st and 2nd.
- **A part of a rule may do nothing.** "Except floors 1 and 22" passes, though there's no 22nd. So
  does an empty group among several included ones, or excepting a flat that has none of what the
  rule goes by.
- **A-1 and A-001 are two flats,** since shop 1 and flat 001 can both exist. A-11/12 is door 12 in a
  wing A-11, and G1/G2 is in a wing G1.
- **"1 parkng" or "1 car-parking" is a word of your own,** so that flat pays for no parking.
- **Only "shop" and "rented" are caught in the name's place.** In "A-001, office, 300 sq ft", the
  office is the household's name.
- **"Shop" or "rented" beside a name does nothing.** "A-001 Gala (shop), 300 sq ft" pays under
  "except shops", and "A-101 Rao (rented), 600 sq ft" misses a fee for rented flats.
- **A long bill's second page doesn't say whose it is.** With 20 charges on A4, it has the total
  payable, but no flat's number or name.
- **Ctrl+Z works behind Print bills and How to write,** and Ctrl+Y may not until they're closed.
- **The next period starts even if the browser blocks its copy's download.** The balances are
  carried, but the closing sheet's payments and notes are then lost.
- **A tab that's still open on an older version of the page** drops Accounts when it saves, with no
  notice in any tab, so reload it first.
- **A browser that's killed** can lose the last minute's typing, so save a copy now and then.

## What's proved

The proofs don't know what your words mean. They begin with the flat, the rule, the cap or the entry
that was read from a line, and end before anything is drawn. So a sentence that's misread is still
billed, exactly as it was read. [Limits](#limits) has some examples.

**The flats,** in [register.stet](site/src/register.stet):

- Every line, apart from blanks and remarks, is either listed or flagged, once. It's flagged only if
  it can't be read, or an earlier line has listed that flat.
- Each listed flat is the one that was read from its line, and no two have the same number. Leading
  zeros count, so A-1 and A-001 are two flats.

**The expenses,** in [ledger.stet](site/src/ledger.stet):

- Every line, apart from blanks and remarks, is either billed or flagged, once. In either list, a
  line is passed over only if it's blank or begins with a "#" that stands alone.
- A sentence that can be read is billed by the rule that was read from it, except in these four
  cases, which are always flagged:
  - It matches no flat.
  - None of its flats has what it goes by, such as parking.
  - It's a rate whose charges come to over ₹100 crore, after any cap.
  - It's a total that its flats can't raise, even if each pays the cap.
- A billed rule names no wing, flat or feature that isn't in the list, apart from parking. Each of
  its exceptions matches an included flat, and each flat that it excepts by name is an included one.
- A flat that a billed rule names by number meets all the conditions that go with that number. So
  one whose number was read after "except" never has that charge on its bill.
- These three hold once the page has noticed such words in an expense's name. Noticing them is only
  tested.
  - If the name mentions a wing, it's billed only if its rule names a wing or a flat before any
    "except", or covers every flat. That "all flats" has to be written out is only tested.
  - If the name excepts some flats, it's billed only if its rule lets a flat off. That needn't be
    one that the name meant.
  - If the name is just a payment, a credit or arrears, it's never billed.

**The shares,** in [payers.stet](site/src/payers.stet), [sharing.stet](site/src/sharing.stet),
[apportion.stet](site/src/apportion.stet) and [capping.stet](site/src/capping.stet):

- A rule covers just the flats that meet every condition of some group that it includes, and aren't
  excepted. Any other flat pays nothing, so an excepted flat never pays.
- The shares of each expense add up to it exactly, to the paisa.
- Flats that a rule treats alike differ by at most one paisa on that expense.
- No share is negative, or over its line's cap.
- Where no flat is capped, each share is less than a paisa from its exact value, which goes by the
  flat's listed area or count, or is equal.
- A rate is rounded to the nearest paisa. The leftover paise of a shared total go one each to the
  flats that lost most in rounding down, and on a tie to those listed first.
- A flat whose rounded share would be over the cap pays exactly the cap, and only such a flat counts
  as capped. On a rate, no other share changes. On a total, the other flats share all the rest by
  the same rule, and any that then go over are capped in turn.

**The bills,** in [ledger.stet](site/src/ledger.stet) and [money.stet](site/src/money.stet):

- Every flat has a bill, with one charge for each expense that it pays and no other. Each charge is
  that flat's share of the line that it names, the total is the sum of the charges, and all the
  bills add up to all the billed expenses. No charge is over the cap that was read from its line.
- An amount in figures has that amount's digits, in Indian grouping, with two places of paise.
- An amount in words reads back as that amount, by the separate reader in
  [cheque.stet](site/src/cheque.stet). That it's the usual wording is only tested.

**The accounts,** in [accounts.stet](site/src/accounts.stet) and
[statement.stet](site/src/statement.stet):

- Every line, apart from blanks and remarks, is either counted or flagged, once. It's flagged only
  if it can't be read, or an earlier line has given the interest. Otherwise it counts for just what
  was read from it, and its flat is a listed one.
- A flat's balance is its bill's charges, its own lines and its new interest, and nothing else. So
  one flat's line changes no charge, and no other flat's balance. A balance above zero is payable,
  and one below zero is in advance.
- New interest is worked out on the arrears less any advance, and on nothing else, to the nearest
  paisa with halves up. That it uses the interest line's rate and months, and that there's none
  without that line, are only tested.

**The next period,** in [period.stet](site/src/period.stet):

- What's carried for a flat comes to exactly its closing balance. Money settles interest first, and
  the interest that's left is carried as interest. The arrears never grow by more than the period's
  charges, so interest never comes to bear interest. The closing balances are worked out afresh from
  the sheet, and that they're the ones on the bills is only tested.
- That the new lines of Accounts say just those amounts is checked on every call, by reading them
  back before the sheet is replaced. Their order, and that the interest line is kept, are only
  tested.
- It's refused if a line is flagged or an amount to carry is over ₹100 crore, and for no other
  reason. Counting the flagged lines is only tested.
- The expenses, the flats and the letterhead stay, apart from "Bills are for" and "Due by".

**What's shown,** in [explanation.stet](site/src/explanation.stet) and
[elevation.stet](site/src/elevation.stet):

- The numbers in a charge's working agree with the flat's share: its area or count, the divisor, the
  exact answer with its digits and "…", how many flats pay, how many paise are left over, and
  whether this flat takes one.
- So do the numbers for a cap: whether the flat is capped, what it would have paid once earlier
  flats were capped, and how much those flats left to share. The figure after "With no cap, this
  flat would pay" is only tested, as is putting any of these numbers into sentences.
- A flat is picked to be lit just if it pays the expense, and with its own share.

**Your sheet,** in [app.stet](site/src/app.stet), [books.stet](site/src/books.stet) and
[sheet.stet](site/src/sheet.stet). These assume Stet's experimental model of a page.

- **File** replaces your sheet only after you've agreed, and changes it in no other way.
- It opens the next period only after it has begun to download a copy, and has found no change from
  another tab. What's in that copy, and how a change is found, are only tested.
- An undo in Expenses, Flats or Accounts saves only by writing one part, and writing one part leaves
  the others as they were.

The proofs cover calls that return. That no line makes the page panic or hang is only tested. The
limits on an amount, an area, a floor and the interest are checked at run time, as each is read.

## What's only tested

- Reading a line: that a well-written one can be read at all, which flat or rule it gives, and that
  no number is billed unless it's marked as rupees. Besides the examples,
  [whole_sheet.tests](site/src/whole_sheet.tests) makes up societies and sentences, with and without
  caps, and compares their bills with a plain model's.
  [whole_accounts.tests](site/src/whole_accounts.tests) does the same for accounts, over eight
  periods.
- That a misworded cap, a count, "wing A shops and flats" and the like are flagged.
  [cap_phrase.tests](site/src/cap_phrase.tests) and
  [payers_phrase.tests](site/src/payers_phrase.tests) cross the ways to write each.
- The wording of the flags, the strip and the explanations, including how areas and counts are
  written.
- All that the page draws, prints, saves or exports. That includes which expense the cursor is on,
  where each window is, marking bills as drafts, the interest's working, and the totals of the
  balances.
- That a printed bill holds nothing of another household's.
  [printed_bills.mjs](test/printed_bills.mjs) prints to PDF, and reads all of each page's text. It
  uses Chromium's print command, and not its print dialog.
- Which part an undo goes to, which text it brings back, and when it starts afresh.
  [books.tests](site/src/books.tests) compares made-up sessions with a plain model.

## Where the brief was silent

- **Leftover paise** go to the flats that lost most in rounding down, and on a tie to those listed
  first. So two identical flats' whole bills can differ by a paisa for each expense.
- **A rate**, such as ₹0.75 per sq ft, is rounded to the nearest paisa for each flat, and the
  expense is the sum of those.
- **A sentence that's in doubt is flagged, and none of it is billed.** That includes an unknown
  wing, flat or word, an exception that takes no flat away, and "wing B, first floor". Bills are
  marked as drafts while anything is flagged. The strip under the building says how a sentence was
  understood, and is worth a glance, since not every misreading can be caught.
- **Each flat that's named after "except"** has to be one of those included before it. So "wing B
  except B-101 and A-102" is flagged, since A-102 may be a slip for B-102. In a list of floors or
  wings, it's enough that one of them takes a flat away.
- **Words beside a list of flats** have to be true of each one, so "except B-101 and B-202 (rented)"
  is flagged unless both are rented.
- **Brackets around who pays** are flagged if ignoring them could change the meaning, as in "wing A
  (shops and rented flats)" or "all flats (except shops) in wing B". So is the last with commas.
- **A floor that's in doubt** is flagged: "shared from the 1st floor", "above the ground and first
  floors", or "flat 3 and the ground floor" where there's a flat 3.
- **A number that may be a count** is flagged in who pays or is excepted, as in "all 4 floors", "the
  2 shops" or "3 BHK flats". That's a lone number in bare digits, just before "floors", "flats",
  "households", "members", "flat", "household" or a word that flats are listed with. It isn't lone
  if it ends a list or a range, or follows "flat", "shop", "floor" or "wing". An opening bracket
  parts two words, so "per flat (3 BHK)" is flagged, and "except 2 (shop)" isn't.
- **"Between the 1st and 4th floors"** is flagged, unless it's in the name. Write "among floors 1 to
  4" or "among floors 1 and 4".
- **"Shared by shops, wing A and B-101"** is flagged, since the shops may be payers or the measure.
- **An exception in the name lets nobody off,** so "Lift (except ground floor)" is flagged unless
  the words for who pays have an exception too. The two aren't compared. That's any name with
  "except", "excluding", "other than" or "but not", and later "floor", "wing", "flat", a listed
  flat's number or a word that flats are listed with, or a plural of one. "Excluding GST" passes.
- **A name that has a flat's number,** or "floor", "flats", "shops" or "except", is flagged if the
  sentence doesn't say who pays.
- **A name that mentions a wing** is flagged unless the words for who pays name a wing or a flat
  before any "except", or are just "all flats", "everyone" or the like. "Per flat" and "each flat"
  don't say who pays. It takes the word "wing" to mention one, so "Tower B lift" doesn't. This holds
  for "Lift (except wing A)" too, even "among all flats except wing A", so reword such a name.
- **"Among parking spaces"** or "among all taps" is flagged if any flat in the list has more than
  one. Write "shared by parking" or "among flats with parking". After "except", it means the flats.
- **"Wing A shops and flats"** is flagged, since its "flats" would be every flat. That's "flats",
  "all flats", "members" or the like, in a list with "and" or "&" that also names a wing or a floor,
  in any order. Write just "wing A".
- **"Wing A and wing B above the ground floor"** leaves out both ground floors. Write "plus" in
  place of "and" to take all of wing A.
- **"Shops in wing A and wing B ground floor flats"** is flagged, after "except" too, and told to
  use "plus". That's two wings that each have the word "wing", joined by "and" or "&", with a floor
  or a word that flats are listed with both before and after them. "Wings A and B" is one list.
- **An amount has to be marked as rupees,** with ₹, Rs or INR before it, or "rupees" or "/-" after
  it. A line without one is flagged, even in a sheet that was saved earlier. If its only mark comes
  after it, it has to be the line's first number, and just before "shared", "per" or the like. One
  that's stuck to a word, as in "Lift-48,500/-" or "INR48,500", is flagged.
- **A rate goes after its amount.** "Maintenance per sq ft ₹3.50" is flagged, and told to move it.
- **A decimal point** needs a digit before it, and one or two after: not "₹.75" or "₹48.500".
- **The page doesn't do sums in a sentence.** It asks for the worked-out amount when a percentage
  ("%", "percent" or "per cent") has "of" or "on" after it and before the amount, or when the amount
  comes straight after a number and "x", "×", "\*" or "@". That covers "18% x", but not a label such
  as "Q1 @" or "B-202 @". **Any other number in a name is just part of the name,** so "3 tankers @
  ₹1,800 shared equally" raises ₹1,800.
- **A flat's number gives its floor:** 1203 is on the 12th, and 001 and G1 are on the ground. A
  shorter number needs its floor written out. A flagged flat is left out, so the others share its
  part until it's fixed.
- **A joined flat,** such as A-101/102, is flagged until it's listed under one number or on two
  lines. That's two doors of three or more digits each, joined by "/", a dash, "&" or "+". A-G1/G2
  and A-101/2 are flagged too, but "A-G1 & G2" is listed as A-G1.
- **A wing comes first in a flat's number,** or is given as ", wing B". "101-B" and "101, B wing"
  are flagged, as is any line that has the word "wing" and gives none. A wing's name can't have
  three digits, or any sign but a dash.
- **A plural counts with its singular,** as with "1 AC" and "2 ACs". That goes by English spelling,
  and the few irregular words in [nouns.stet](site/src/nouns.stet).
- **A pasted row's fourth cell is its parking,** counting by tabs. "Yes" or "Y" is one space, and
  "No", "N", "Nil", "-" or nothing is none, in either case. A number, "2 parking" or "no parking"
  will do too, and after those you can type more details, as in ", rented". Anything else flags the
  row.
- **A pasted row's second cell is its name,** commas and all, if the row has two or more tabs. So
  "Shah, 4 taps" there is just a name. Anywhere else, a comma ends the name.
- **A household that's named just "shop" or "rented"** is flagged, and so is a pasted "Shah,
  rented", unless the line also gives that word as a detail.
- **A dash that touches the amount is a minus sign,** unless it comes straight after a letter, a
  digit, ":", ")", "." or "-". So "Refund (-₹500)" is flagged, while "Lift - ₹500", "Lift-₹500" and
  "Lift:-₹500" are billed.
- **A line in Accounts begins with just the flat's number,** and no name. A flat that's listed twice
  keeps its account, as it keeps its bill. An interest line that can't be read isn't the first one.
- **"A-101 paid ₹1, 500"** is flagged, since its note may be the rest of its amount.
- **The summary's "Bill" and the spreadsheet's "Total"** are this period's charges alone.
- **A flat with no line in Accounts** has no subtotal on its bill. Accounts counts as empty if it
  has only blanks and remarks.
- **The next period's Accounts has no remarks or notes,** which stay in the downloaded copy. If
  another tab changes the sheet while you're being asked, the period isn't started.
- **Expenses, Flats and Accounts each have their own undo,** of up to 1,000 steps, which outlasts a
  visit to another part. Ctrl+Z undoes, and Ctrl+Shift+Z or Ctrl+Y redoes, in just the part that's
  open, and the result is saved. A run of typing is one step. Undo starts afresh on a reload, when
  **File** replaces the sheet or starts the next period, or when another tab changes it, so it never
  brings back a replaced sheet's text. Use the keys, since the browser's own menus may show Undo and
  Redo greyed out.
- **A kept sheet that can't be read** gives way to the example, with a notice that offers its text
  to download, exactly as it was. The notice outlasts edits and reloads until it's dismissed. If
  nothing has been saved over that text by then, the notice is back when the page next opens.
- **A remark** begins with `#` and a space.
- **Sizes:** an expense, a cap or a line in Accounts is from ₹0 to ₹100 crore. An area or a count is
  at most 1,00,000, and the top floor is the 99th.

## Stet's parts

The page uses the look, data_table, panes, tabs, menus, dialog, toasts, tooltips, shortcuts, undo
and icons. It leaves these out:

- code_view's `CodeField` doesn't wrap lines, can't color the parts of a sentence, and has no margin
  for totals. [editor.stet](site/src/editor.stet) is used instead.
- data_table draws the summary, but not a bill's charges, which are a list whose items open.
- A toast goes once its button is pressed, so the notice of an unreadable sheet is the look's alert.
- uploads is a queue for sending files. Opening a saved copy only reads one, from a menu item.
