// A sea chart that shows each officer on their home island.
import avatar { Avatar }
import icons { Icon }
import random
import ../direction { isolated }
import ../form
import ../rules/committee { residents, shared_families }

// `person` draws the officer who has a given place in the roster.
pub view Chart(person: view(Int)) {
  <div class="sea">
    <svg class="compass" viewBox="-20 -20 40 40" aria-hidden="true">
      <circle r="12"/>
      <path d="M0-20 3-3 20 0 3 3 0 20-3 3-20 0-3-3Z"/>
    </svg>
    for at, island in form.draft.islands() key island {
      people = residents(form.review.roster, island)
      <section class="island" aria-label={island}>
        <svg viewBox="0 0 100 100" preserveAspectRatio="none" aria-hidden="true">
          coast = coastline(island)
          <path class="deeps" d={coast}/>
          <path class="shallows" d={coast}/>
          <path class="land" d={coast}/>
        </svg>
        <h3>
          {isolated(island)}
          if at == 0 { <small><Icon name={icons.anchor}/>"Home"</small> }
        </h3>
        <div class="people">
          for place in people key form.review.officer(place).id { person(place) }
          if people.is_empty() { <p class="muted">"No officer lives here."</p> }
        </div>
      </section>
    }
  </div>
}

// What's written on an officer's marker.
pub view Marker(place: Int) {
  member = form.review.roster.get(place) else return

  <Avatar name={member.officer.name} aria-hidden="true"/>
  <strong>{isolated(member.officer.name)}</strong>
  for office in member.officer.offices { <small>{isolated(office)}</small> }
  if shared_families(form.review.roster).find_where(family => family.has(place)) is some(family) {
    <FamilyBadge family={family}/>
  }
}

pub view FamilyBadge(family: Int) {
  <span class="badge family hue-{family + 1}">"Family {"ABCDE"[family..family + 1]}"</span>
}

const coast_points = 26

// A ragged outline that fills a box of 100 by 100. An island's name decides its shape.
fn coastline(island: Str) -> Text {
  var rng = random.new(island.bytes.sum(byte => u64(byte)))
  var points = List<(F64, F64)>()
  for step in 0..coast_points {
    angle = 6.2832 * F64(step) / F64(coast_points)
    (x, y) = (angle.cos(), angle.sin())

    // This pushes a circle out toward the corners, which leaves room for the people.
    squared = 1.0 / (x * x * x * x + y * y * y * y).sqrt().sqrt()
    reach = squared * (44.0 + 8.0 * rng.float())
    points.push((50.0 + x * reach, 50.0 + y * reach))
  }

  smooth_loop(points)
}

// An SVG path that curves from each side's middle to the next, bending toward the corner between.
fn smooth_loop(corners: [(F64, F64)]) -> Text {
  var path = "M{middle(corners[corners.size - 1], corners[0])}"
  for at, corner in corners {
    path.add("Q{point(corner)} {middle(corner, corners[(at + 1) % corners.size])}")
  }

  path + "Z"
}

fn middle(from: (F64, F64), to: (F64, F64)) -> Text {
  point(((from.0 + to.0) / 2.0, (from.1 + to.1) / 2.0))
}

fn point(at: (F64, F64)) -> Text { "{at.0.to_fixed(1)},{at.1.to_fixed(1)}" }
