// A card's outline at its true size, on as many sheets as it takes.
import ../rules/cards { Card }
import ../rules/heights { height_text }
import ../rules/sheet { step_title }
import ../rules/tiles { Tile, bleed, shown_height, shown_width, tile_height, tile_width, tiles_for }
import ../state/job
import ./card_rack { CardPicture }

const width = shown_width
const height = shown_height

pub view CuttingSheets(card: Card) {
  live tiles = tiles_for(card, job.grid)

  for i, tile in @tiles key i {
    <section class="cutting-sheet">
      <header>
        <CardPicture cutout={card.cutout}/>
        <div>
          <h3>
            {step_title(card.step)} " " <small>{card.describe()}</small>
          </h3>
          <p>"Keep the gray, and hold it face up. Dashes mark the picture's edge."</p>
          if @tiles.size > 1 {
            <p class="tile">
              "Sheet {i + 1} of {@tiles.size}: row {tile.row + 1}, column {tile.column + 1}. Join them at the crosses."
            </p>
          }
        </div>
        <div>
          <p class="height">{height_text(card.projection.height)}</p>
          <p class="ruler">"This must measure 30 mm"</p>
        </div>
      </header>
      <Template card={card} tile={tile}/>
    </section>
  }
}

view Template(card: Card, tile: Tile) {
  <svg
    class="template"
    style.width="{width}mm"
    style.height="{height}mm"
    viewBox="{-bleed} {-bleed} {width} {height}"
    aria-hidden="true"
  >
    <g transform="translate({-tile.left} {-tile.top}) scale({card.projection.cell_on_card()})">
      <path class="cut" d={card.cutout.path}/>
      <rect width={job.grid.columns} height={job.grid.rows}/>
    </g>
    for x in [0, tile_width] {
      for y in [0, tile_height] { <path d="M{x - 3} {y}h6M{x} {y - 3}v6"/> }
    }
  </svg>
}
