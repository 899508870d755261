// The dialog where the beast is named, and its poster is saved.
import browser
import icons { Icon }
import widgets/dialog { Dialog }
import ./caption { caption_of }
import ./game
import ./naming { suggested_name, title_of }
import ./poster { Poster }
import ./vote

const pixels_per_unit = 2

live suggestion = suggested_name(vote.verdict(game.standings))
live name = title_of(game.name, game.standings)

fn svg_file() -> File {
  source = XMLSerializer().serialize_to_string(document.element("svg#poster"))
  File([source], "{@name}.svg", type: "image/svg+xml")
}

fn png_file() -> File {
  (width, height) = (poster.width * pixels_per_unit, poster.height * pixels_per_unit)

  // Another tab may change the beast, and so the name, while the picture is being made.
  file_name = "{@name}.png"

  // An SVG needs this opt-out, since one could hold a script. This one has only the poster's own
  // shapes, and the beast's name as escaped text.
  address = URL.any_create_object_url(svg_file())
  image = Image()
  image.src = address
  await image.decode()
  URL.revoke_object_url(address)
  canvas = OffscreenCanvas(width, height)
  pen = canvas.get_context("2d") else panic("a new canvas has a 2D context")
  pen.draw_image(image, 0, 0, width, height)
  File([await canvas.convert_to_blob(type: "image/png")], file_name, type: "image/png")
}

pub view PrintShop(on.close) {
  var has_failed = false

  // The field keeps the spaces that are typed round the name, for as long as it is the name.
  var typed = ""
  live field = if caption_of(@typed) == game.name { @typed } else { Text(game.name) }

  fn type_name(text: Str) {
    @typed = text
    game.rename(caption_of(text))
  }

  action save_png() {
    skip if running

    @has_failed = false
    Files.download(await png_file() catch _ {
      @has_failed = true
      return
    })
  }

  <Dialog class="print-shop" aria-label="Poster" on.close={on.close()}>
    <Poster name={@name}/>
    <div class="counter">
      <label>
        "Name your beast"
        <input
          maxlength="40"
          placeholder={@suggestion}
          disabled={game.battle is none}
          value={@field}
          on.input={type_name(value)}
        />
      </label>
      <button class="primary" autofocus aria-busy={save_png.running} on.click={save_png()}>
        <Icon name={icons.download}/>"Save as PNG"
      </button>
      <button on.click={Files.download(svg_file())}>"Save as SVG"</button>
      <button class="ghost" on.click={on.close()}>"Close"</button>
    </div>
    if @has_failed {
      <p class="alert danger" role="alert">
        "This browser couldn't make a PNG. Try saving it as SVG."
      </p>
    }
  </Dialog>
}
