// The side of the page that shows what the sheet comes to.
import ./summary { Summary }

pub view Preview() {
  <section id="preview" class="preview" aria-label="Preview">
    <div class="tray"><Summary/></div>
  </section>
}
