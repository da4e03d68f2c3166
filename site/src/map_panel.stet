// The mineral map, with how much of the slice each name covers.
import browser
import fields
import extra/data_table
import widgets/dialog
import ./bench
import ./draw/mineral_map
import ./draw/palette
import ./draw/sheet
import ./pictures
import ./rock/grid { Point, side }
import ./study/census { Share, shares }
import ./survey
import ./viewpoint

pub view MapPanel() {
  var canvas_width = 0

  task repaint {
    restart on @canvas_width,
      pictures.edition,
      survey.labels,
      bench.chosen,
      viewpoint.camera.center,
      viewpoint.camera.reach

    await next_draw()
    paint(sheet.fresh(document.element("canvas#map"), F64(side)) else return)
  }

  // A click is only a shortcut, since the keys reach every grain through the eyepiece.
  <div class="frame" role="presentation" on.click={visit(event)}>
    <canvas
      id="map"
      role="img"
      aria-label="Your mineral map"
      on.mount={ResizeObserver(_ => @canvas_width = element.client_width).observe(element)}
    ></canvas>
  </div>
  if survey.labels.is_empty() {
    <p class="muted">"Each grain that you label is colored in here. Click the map to go to one."</p>
  } else {
    <Shares/>
    <button class="ghost small" on.click={await ask_to_clear()}>"Clear my labels"</button>
  }
}

fn paint(pen: CanvasRenderingContext2D) {
  mineral_map.paint(pen, pictures.plate, survey.labels, 13.0)
  if bench.chosen is some(id) {
    sheet.stroke(pen, pictures.plate.pieces[id].outline, 3.0, palette.chosen_outline)
  }

  // The circle shows what's in the eyepiece.
  in_view =
    sheet.circle(viewpoint.camera.reach, x: viewpoint.camera.center.x, y: viewpoint.camera.center.y)
  sheet.stroke(pen, in_view, 3.5, "rgb(0 0 0 / 0.4)")
  sheet.stroke(pen, in_view, 1.5, palette.ivory)
}

fn visit(event: PointerEvent) {
  point = Point { x: event.x, y: event.y } * (F64(side) / event.width)
  viewpoint.visit(pictures.plate.piece_at(point) else return)
}

fn ask_to_clear() {
  seen = survey.labels
  question = "Clear your {seen.size.with_noun("label", "labels")} from this slice?"
  if await dialog.confirm(question, accept: "Clear", is_destructive: true) {
    survey.make(:remove_labels(seen))
  }
}

// A row of the table, whose fields are what its columns sort by.
data Line { place: Int, mineral: Text, grains: Int, area: Int }
Line is fields.Fields

view Shares() {
  live found = shares(bench.slice, survey.labels, survey.notes)
  live lines = List.filled_by(@found.size, i => {
    Line { place: i, mineral: @found[i].title(), grains: @found[i].grains, area: @found[i].cells }
  })

  live columns = [
    data_table.column("mineral", "Mineral"),
    data_table.column("grains", "Grains", numeric: true),
    data_table.column("area", "Area", numeric: true),
  ]

  live table = data_table.table(@lines, line => line.mineral, @columns)

  <data_table.Table table={@table} label="Minerals by area" cards={false} class="shares">
    view cell(line, field) {
      share = @found.get(line.place) else return
      match field {
        "mineral" => <Key share={share}/>
        "grains" => "{share.grains}"
        else => "{share.percent()}"
      }
    }
  </data_table.Table>
}

view Key(share: Share) {
  <span class="ink" style.background-color={share.label?.ink else palette.unlabeled_ink}></span>
  {share.title()}
  if share.measured is not none { <small class="measured">{share.measurement()}</small> }
}
