// The light that comes through the slice: the filters, and the lamp.
import storage
import ./bench
import ./motion { Tween }
import ./records
import ./rock/optics { Filters }
import ./turning

pub var filters = Filters.crossed

// How far the second filter has slid across the view, from 0 to 1. The page opens with it on its
// way in, so that the first thing anyone sees is gray rock catching fire.
pub var filter_cover = 0.3

// Unlike the microscope's other settings, the lamp's is kept across slices and reloads.
live dimmer = storage.slot("dimmed", false)
pub live is_dimmed = @dimmer.value

pub fn toggle_lamp() { @dimmer.set(not @is_dimmed) }

pub fn set_filters(filters: Filters) {
  @filters = filters
  records.observe(turning.stage)
}

// A new slice is seen in gray, until the filter has slid across it.
pub fn start_over() {
  @filters = :crossed
  @filter_cover = 0.0
}

task slide_filter {
  restart on @filters, bench.slice.number

  (from, to) = (@filter_cover, if @filters == :crossed { 1.0 } else { 0.0 })
  var tween = Tween(0.8)
  while await tween.next() is some(progress) {
    @filter_cover = from * (1.0 - progress) + to * progress
  }
}
