// The ways to write a line. A test reads each of them against the example's flats.
import widgets/dialog

data Phrase { key text: Text, meaning: Text = "" }

const expense_phrases: List<Phrase> = [
  Phrase {
    text: "Security ₹54,000 shared equally",
    meaning: "An amount needs ₹, Rs or INR before it, or “rupees” or “/-” after it.",
  },
  Phrase { text: "Painting ₹4.5 lakh shared by area", meaning: "Larger flats pay more." },
  Phrase {
    text: "Water ₹18,640 shared by taps",
    meaning: "Anything that's counted in your list of flats.",
  },
  Phrase {
    text: "Sinking fund ₹0.75 per sq ft",
    meaning: "A rate, from which the total is worked out.",
  },
  Phrase { text: "Parking ₹400 per parking space" },
  Phrase { text: "Diwali lights ₹250 per flat" },
  Phrase { text: "Late fee ₹100 charged to B-202" },
]

const payer_phrases: List<Phrase> = [
  Phrase { text: "wing B above the ground floor" },
  Phrase { text: "floors 1 to 3 of wings A and B" },
  Phrase { text: "flats over 700 sq ft with parking" },
  Phrase { text: "A-101, A-102 and B-003" },
  Phrase {
    text: "wing A plus the ground floor of wing B",
    meaning: "“Plus” begins a separate group of flats.",
  },
  Phrase {
    text: "all flats except shops and rented flats",
    meaning: "Any word that you've listed flats with.",
  },
]

const cap_phrases: List<Phrase> = [
  Phrase {
    text: "Repair fund ₹2 per sq ft, at most ₹1,500 a flat",
    meaning: "A flat that would be over the cap pays just the cap.",
  },
  Phrase {
    text: "Painting ₹90,000 shared by area among wing A, at most ₹8,000 a flat",
    meaning: "A total is still raised in full, so the other flats share the rest.",
  },
]

const flat_phrases: List<Phrase> = [
  Phrase {
    text: "A-101 Anil Kulkarni, 650 sq ft, 1 parking",
    meaning: "The number gives the wing and the floor.",
  },
  Phrase {
    text: "A-7 Usha Kamat, 2nd floor, 540 sq ft, no parking",
    meaning: "Give the floor if the number doesn't.",
  },
  Phrase {
    text: "B-202 Imran Merchant, 610 sq ft, 3 taps, rented",
    meaning: "Add counts and words of your own.",
  },
]

const account_phrases: List<Phrase> = [
  Phrase { text: "A-101 owes ₹5,000", meaning: "Arrears, brought forward from earlier periods." },
  Phrase { text: "A-101 owes ₹100 interest", meaning: "Old interest, which bears none." },
  Phrase { text: "B-101 has ₹1,000 in advance", meaning: "This is brought forward too." },
  Phrase {
    text: "A-102 paid ₹1,500, cheque 104233",
    meaning: "Any flat's line can end with a comma and a note, which its bill shows.",
  },
  Phrase { text: "B-101 credited ₹500, bought the pump's belt" },
  Phrase {
    text: "Interest 21% a year for 1 month",
    meaning: "Simple interest, on each flat's arrears less any advance. Write it just once.",
  },
]

pub view Phrasebook(on.close) {
  <dialog.Sheet side={:right} aria-label="How to write" on.close={on.close()}>
    <div class="phrasebook">
      <header>
        <h2>"How to write"</h2>
        <button type="button" class="small" on.click={on.close()}>"Close"</button>
      </header>
      <h3>"An expense"</h3>
      <p>"Say what it's for, how much it is, and how it's shared."</p>
      <Phrases phrases={expense_phrases}/>
      <h3>"Who pays"</h3>
      <p>"Every flat does, unless you go on with “among” or “for”."</p>
      <Phrases phrases={payer_phrases}/>
      <h3>"A cap"</h3>
      <p>"End an expense with the most that one flat pays for it."</p>
      <Phrases phrases={cap_phrases}/>
      <h3>"A flat"</h3>
      <p>"Type a line for each, or paste a spreadsheet's columns: flat, name, area and parking."</p>
      <Phrases phrases={flat_phrases}/>
      <h3>"Accounts"</h3>
      <p>"Write a line for each thing that a flat owes or has paid, in any order."</p>
      <Phrases phrases={account_phrases}/>
      <p>"A line that begins with # and a space is a note to yourself, and isn't billed."</p>
    </div>
  </dialog.Sheet>
}

view Phrases(phrases: [Phrase]) {
  <ul>
    for phrase in phrases { <li>{phrase.text}<small>{phrase.meaning}</small></li> }
  </ul>
}
