// A made-up society, which the page opens with. Its last expense matches no flat, on purpose.
import ./sheet { Letterhead, Sheet }

const expenses = """
  Security guards ₹54,000 shared equally among all flats
  Lift repairs ₹48,500 shared equally among wing B above the ground floor
  Property tax ₹1,12,340 shared by area
  Water bill ₹18,640 shared by taps, except shops
  Sinking fund ₹0.75 per sq ft
  Parking ₹400 per parking space
  Non-occupancy charge ₹200 per flat for rented flats
  Terrace leak ₹22,000 shared equally among wing A above the 3rd floor
  """

const flats = """
  # Wing A
  A-001 Gala Medical Stores, 320 sq ft, no parking, shop
  A-002 Sai Tailors, 280 sq ft, no parking, shop
  A-003 Sunita Pawar, 540 sq ft, no parking, 3 taps
  A-101 Anil Kulkarni, 650 sq ft, 1 parking, 4 taps
  A-102 Maria D'Souza, 540 sq ft, no parking, 3 taps
  A-103 Farida Shaikh, 650 sq ft, 1 parking, 4 taps, rented
  A-201 Hemant Shah, 650 sq ft, 1 parking, 4 taps
  A-202 Lakshmi Iyer, 540 sq ft, no parking, 3 taps
  A-203 Prakash Sawant, 650 sq ft, 1 parking, 4 taps
  A-301 Gurpreet Sethi, 650 sq ft, 1 parking, 4 taps
  A-302 Rina Banerjee, 540 sq ft, no parking, 3 taps, rented
  A-303 Vasant Gokhale, 650 sq ft, 1 parking, 4 taps

  # Wing B
  B-001 Dinaz Irani, 720 sq ft, 1 parking, 4 taps
  B-002 Ramesh Yadav, 610 sq ft, no parking, 3 taps
  B-003 Usha Kamat, 1,050 sq ft, 1 parking, 6 taps
  B-101 Nitin Desai, 720 sq ft, 1 parking, 4 taps
  B-102 Joseph Fernandes, 610 sq ft, no parking, 3 taps
  B-103 Kavita Mehta, 1,050 sq ft, 2 parking, 6 taps
  B-201 Meera Joshi, 720 sq ft, 1 parking, 4 taps
  B-202 Imran Merchant, 610 sq ft, 1 parking, 3 taps, rented
  B-203 Suresh Shetty, 1,050 sq ft, 2 parking, 6 taps
  B-301 Anjali Nair, 720 sq ft, 1 parking, 4 taps
  B-302 Milind Kamble, 610 sq ft, no parking, 3 taps
  B-303 Deepa Advani, 1,050 sq ft, 1 parking, 6 taps
  B-401 Sameer Patil, 720 sq ft, 1 parking, 4 taps, rented
  B-402 Ruth Penkar, 610 sq ft, no parking, 3 taps
  B-403 Vikram Rao, 1,050 sq ft, 2 parking, 6 taps
  """

const letterhead = Letterhead {
  society: "Sagar Darshan Co-operative Housing Society",
  address: "Shivaji Park, Dadar West, Mumbai 400 028",
  period: "January 2027",
  due: "25 January 2027",
  note: "Please pay by cheque or NEFT, and quote your flat number.",
}

pub const example_sheet = Sheet { expenses, flats, letterhead }
