// A few words on the people whose craft this is.
import widgets/dialog

pub view About() {
  var is_open = false

  <button class="link" on.click={@is_open = true}>"Who are the casters of Benin City?"</button>
  if @is_open {
    <dialog.Dialog class="about" aria-label="The casters of Benin City" on.close={@is_open = false}>
      <h2>"The casters of Benin City"</h2>
      <p>
        "Benin City, in southern Nigeria, is the heart of the Edo kingdom of Benin. For more than "
        "five centuries its guild of casters, the Igun Eronmwon, has made heads, plaques and "
        "ornaments for the Oba, or king. Its members still work on Igun Street."
      </p>
      <p>
        "Their works are known as bronzes, though most are brass. British troops looted thousands "
        "of objects from the city in 1897. Some have been returned to Nigeria, and many are still "
        "in museums abroad."
      </p>
      <p>
        "The mudfish, the river leaves and the rosette are all motifs of Benin art, but the "
        "patterns here aren’t copies of any object. This page also flattens the craft: a real mold "
        "has depth, and a caster places its channels by experience."
      </p>
      <button on.click={@is_open = false}>"Close"</button>
    </dialog.Dialog>
  }
}
