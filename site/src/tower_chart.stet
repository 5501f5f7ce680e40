// Draws each storm as a column that rises through the layers, colored by who bears each part.
import locale
import ../../share/money { Currency }
import ../../share/year { Cover, Year }
import ./format
import ./limit_meter { LimitMeter }
import ./tower_bands { Band, Bearer }

// In pixels. A band that would be too thin for its label is stretched, by tower_chart.css.
const tower_height = 320

// With more storms than this, the columns are narrow and their names run down the page.
const most_wide_columns = 8

pub view TowerChart(year: Year, currency: Currency) {
  live bands = tower_bands.bands_of(year)
  live highest = @bands.last()?.top else 1

  <figure aria-label="The storms against the layers">
    <div class="scroller">
      <div class="tower" class.crowded={year.storms.size > most_wide_columns}>
        for band in @bands.reversed() {
          <div
            class="band"
            class.covered={band.cover is not none}
            style.height="{(band.top - band.bottom) * tower_height / @highest}px"
          >
            <div class="label">
              <small class="tick">{format.short_money(band.top, currency)}</small>
              {band.cover?.layer.name else "No cover"}
            </div>
            for position, storm in year.storms {
              <Column band={band} year={year} position={position} currency={currency}/>
            }
            <div class="limit">
              if band.cover is some(cover) { <CoverMeter cover={cover} currency={currency}/> }
            </div>
          </div>
        }
        <div class="axis">
          <div class="label"><small class="tick">{format.money(0, currency)}</small></div>
          for storm in year.storms {
            <div class="name">
              {storm.name}<small>{locale.date(storm.date, :month_and_day)}</small>
            </div>
          }
          <div class="limit"></div>
        </div>
      </div>
    </div>
    <figcaption>
      for bearer in Bearer.all { <span><i class="{bearer.name}"></i>{bearer.label}</span> }
    </figcaption>
  </figure>
}

view Column(band: Band, year: Year, position: Size, currency: Currency) {
  <div class="column">
    for slice in band.slices(year, position) {
      tip = "{year.storms[position].name}: {format.money(slice.amount, currency)}. {slice.bearer.label}."
      <div
        class="slice {slice.bearer.name}"
        style.height="{100.0 * F64(slice.amount) / F64(band.top - band.bottom)}%"
        role="img"
        aria-label={tip}
        data-tip={tip}
      ></div>
    }
  </div>
}

view CoverMeter(cover: Cover, currency: Currency) {
  <LimitMeter label="{cover.layer.name}'s annual limit" used={cover.used()} left={cover.left()}/>
  <small class.warning={cover.left() == 0}>
    limit = format.short_money(cover.layer.annual_limit, currency)
    if cover.left() == 0 {
      "All {limit} used up"
    } else {
      "{format.short_money(cover.left(), currency)} of {limit} left"
    }
  </small>
}
