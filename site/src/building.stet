// The building at dusk, with a light on in each flat that pays the rule under the cursor, or in
// the one whose account it's on.
import ./attention
import ./books
import ./elevation { Light, Storey, light_one, lights, towers }
import ./flat { Flat }
import ./money { in_figures }

pub view Building() {
  live wings = towers(books.ledger.flats)
  live lit = if attention.posting is some(posting) {
    light_one(posting.flat, books.ledger.flats)
  } else {
    lights(attention.expense, books.ledger.flats)
  }

  <div
    class="scene"
    style.--towers="{@wings.size}"
    style.--across="{@wings.sum(tower => tower.width())}"
    style.--high="{@wings.map(tower => tower.storeys.size).max() else 0}"
  >
    <SeaLink/>
    <div class="street" role="group" aria-label="The building">
      if @wings.is_empty() {
        <p class="vacant">"The building rises here as you list its flats."</p>
      }
      for tower in @wings {
        <div class="tower">
          <div class="parapet">
            if tower.wing != "" { "Wing {tower.wing}" }
          </div>
          <div class="facade">
            for storey in tower.storeys { <Row storey={storey} lit={@lit}/> }
          </div>
        </div>
      }
    </div>
  </div>
}

view Row(storey: Storey, lit: [Light]) {
  <div class="storey">
    <span class="floor" aria-hidden="true">
      if storey.floor == 0 { "G" } else { "{storey.floor}" }
    </span>
    for position in storey.positions {
      flat = books.ledger.flats.get(position) else continue
      <Home flat={flat} light={lit.get(position) else :off}/>
    }
  </div>
}

view Home(flat: Flat, light: Light) {
  pays = if light is :paying(share, _) { " pays {in_figures(share)}" } else { "" }
  label = "{flat.label()}{pays}"
  glow = match light {
    :paying(_, percent) => percent
    :named => 100
    :off | :unpriced => 0
  }

  <button
    type="button"
    class="plain home"
    class.lit={light is :paying(_, _) | :named}
    class.unpriced={light is :unpriced}
    style.--glow="{glow}%"
    aria-current={attention.marked_flat == flat.name}
    aria-label={label}
    data-tip={label}
    on.click={attention.open_bill(flat.name, explains: light is :paying(_, _))}
  >
    <span class="door">{flat.name}</span>
    if light is :paying(share, _) { <span class="share">{in_figures(share)}</span> }
  </button>
}

const pylons: List<Int> = [48, 752]

view SeaLink() {
  <svg
    class="sea-link"
    viewBox="0 0 800 150"
    preserveAspectRatio="xMidYMax meet"
    aria-hidden="true"
  >
    for pylon in pylons {
      <path class="pylon" d="M{pylon - 7} 150 L{pylon} 24 L{pylon + 7} 150"/>
      for cable in 1..=7 {
        <path d="M{pylon - cable * 14} 116 L{pylon} {72 - cable * 6} L{pylon + cable * 14} 116"/>
      }
    }
    <path class="pylon" d="M-2000 116 H2800"/>
    <rect x="-2000" y="128" width="4800" height="22"/>
  </svg>
}
