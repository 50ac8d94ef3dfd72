import test_tabs { css, role }
import ./fixtures {
  capped_fund, flats_field, march_accounts, open_accounts, open_sheet, small_expenses, small_flats,
  three_flats,
}

with test_tabs

test "the spreadsheet has every share, and whatever was left out" {
  tab = open_sheet(
    "{small_expenses}\nGate ₹90 shared among wing C",
    "{small_flats}\nB-301, 9 sq ft",
  )
  tab.click("File")
  tab.click("Download a spreadsheet")
  expect tab.downloads()[0].text().starts_with("\u{feff}")
  expect tab.downloads()[0].text().lines() == [
    "Flat,Household,Total,Tax,Lift,Parking",
    "A-001,Gala Stores,60000.00,60000.00,0.00,0.00",
    "A-101,Kulkarni,100300.00,100000.00,0.00,300.00",
    "B-001,Irani,100000.00,100000.00,0.00,0.00",
    "B-101,Desai,140633.34,140000.00,333.34,300.00",
    "B-201,Joshi,200933.33,200000.00,333.33,600.00",
    "B-301,Nair,200333.33,200000.00,333.33,0.00",
    "Total,,802200.00,800000.00,1000.00,1200.00",
    "Not billed,Gate ₹90 shared among wing C,No flat is in wing C.",
    `Not billed,Line 7 of the flats,"Flat B-301 is already listed, on line 6."`,
  ]
}

test "with accounts, the spreadsheet ends with five more columns" {
  tab = open_accounts("{march_accounts}\nA-101 paid -₹5")
  tab.click("File")
  tab.click("Download a spreadsheet")
  expect tab.downloads()[0].text().lines() == [
    "Flat,Household,Total,Maintenance,Brought forward,Interest,Paid,Credited,Balance",
    "A-101,Kulkarni,3000.00,3000.00,5100.00,87.50,150.00,0.00,8037.50",
    // The csv library quotes a row that has a cell with a sign, which changes nothing for a reader.
    `"A-102","Shah","2000.00","2000.00","0.00","0.00","2500.00","0.00","-500.00"`,
    `"B-101","Desai","5000.00","5000.00","-1000.00","0.00","0.00","500.00","3500.00"`,
    "Total,,10000.00,10000.00,4100.00,87.50,2650.00,500.00,11037.50",
    `"Not counted","A-101 paid -₹5","An amount can't be less than zero."`,
  ]
}

test "a bill can be copied as a message" {
  tab = open_sheet("{small_expenses}\nGate")
  tab.click("Open the bill for A-101")
  tab.click("Copy as a message")
  expect tab.copied() == """
    Tulsi CHS
    Maintenance bill for March 2027
    Flat A-101 Kulkarni

    Tax: ₹1,00,000.00
    Parking: ₹300.00

    Total payable: ₹1,00,300.00
    Rupees One Lakh Three Hundred Only
    Due by 15 March
    Draft: 1 flagged line is not yet in the bills.
    """
}

test "a copied bill has its account, its interest and any advance" {
  tab = open_accounts()
  tab.click("Open the bill for A-101")
  tab.click("Copy as a message")
  expect tab.copied() == """
    Tulsi CHS
    Maintenance bill for March 2027
    Flat A-101 Kulkarni

    Maintenance: ₹3,000.00
    Subtotal of charges: ₹3,000.00
    Arrears brought forward: ₹5,000.00
    Interest brought forward: ₹100.00
    Paid (cheque 104233): −₹150.00
    New interest on arrears: ₹87.50

    Total payable: ₹8,037.50
    Rupees Eight Thousand Thirty-Seven and Fifty Paise Only
    Due by 15 March
    """
  tab.click("Next bill")
  tab.click("Copy as a message")
  expect (tab.copied() else "").lines()[7..] == [
    "Paid (UPI 12 Jan): −₹1,000.00",
    "",
    "Total payable: ₹0.00",
    "Rupees Zero Only",
    "₹500.00 is in advance, and goes towards the next bill.",
    "Due by 15 March",
  ]
}

test "the summary, the spreadsheet and a copied bill have a capped charge as it's billed" {
  tab = open_sheet(capped_fund, three_flats)
  expect tab.texts(css(".by-expense tbody tr:has(.wrap)"))
    == ["Repair fund ₹2.00 per sq ft 3 ₹3,500.00"]
  tab.click("File")
  tab.click("Download a spreadsheet")
  expect tab.downloads()[0].text().lines() == [
    "Flat,Household,Total,Repair fund",
    "A-101,Kulkarni,1200.00,1200.00",
    "A-102,Shah,800.00,800.00",
    "B-101,Desai,1500.00,1500.00",
    "Total,,3500.00,3500.00",
  ]

  tab.click("Open the bill for B-101")
  tab.click("Copy as a message")
  expect (tab.copied() else "").lines()[4..7]
    == ["Repair fund: ₹1,500.00", "", "Total payable: ₹1,500.00"]
}

test "joint owners can be pasted, and their name is whole wherever it goes" {
  set_time_limit(120s)
  tab = open_sheet(
    "Parking ₹400 per parking space\nNon-occupancy ₹200 per flat for rented flats",
    "",
  )
  tab.click(role(:tab, "Flats"))
  tab.paste(
    flats_field,
    "B-101\tAnil Shah, Meena Shah\t700\t1\nB-102\tRao, Vikram\t700 sq ft\t2, rented",
  )
  expect tab.texts(css(".by-household td"))
    == ["B-101", "Anil Shah, Meena Shah", "₹400.00", "B-102", "Rao, Vikram", "₹1,000.00"]

  tab.click("File")
  tab.click("Download a spreadsheet")
  expect tab.downloads()[0].text().lines()[1..] == [
    `B-101,"Anil Shah, Meena Shah",400.00,400.00,0.00`,
    `B-102,"Rao, Vikram",1000.00,800.00,200.00`,
    "Total,,1400.00,1200.00,200.00",
  ]

  tab.click("Open the bill for B-102")
  expect tab.texts(css(".addressee strong")) == ["Rao, Vikram"]
  tab.click("Copy as a message")
  expect tab.copied()?.lines().get(2) == "Flat B-102 Rao, Vikram"
}
