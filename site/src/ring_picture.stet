// The ring as a drawing. The viewer is at the top, and each arrow runs clockwise from a watcher to
// the person whom they look after. Someone who is away sits outside the arrows, beside their place.
import extra/zoomable { Zoomable }
import ../../src/circle { Member }
import ./quiet
import ./week_names { monday_name }

const least_radius = 140.0
const seat_radius = 23.0
const away_seat_radius = 16.0
const away_offset = 28.0
const degree = 3.141592653589793 / 180.0

// A name is in a box, whose height is the line-height of `.name` in ring_picture.css.
const name_gap = 14.0  // from the edge of its seat
const name_height = 24.0
const centered_name_width = 120.0

// A seat that's this near the middle, from left to right, has its name above or below it.
const centered_within = 30.0

// A first name that's longer than `most_letters` is cut to `letters_when_cut`.
const most_letters = 10
const letters_when_cut = 8

// With more members than this, the names are too small to read without zooming in.
const most_without_zoom = 16

pub view RingPicture(members: List<Member>) {
  if members.size > most_without_zoom {
    <Zoomable label="The ring">
      <div class="above-buttons"><Drawing members={members}/></div>
    </Zoomable>
  } else {
    <Drawing members={members}/>
  }
}

view Drawing(members: List<Member>) {
  radius = max(least_radius, F64(members.size) * 15.0)
  step = 360.0 / F64(max(1, members.size))
  top = members.find_where(member => member.is_me) else 0
  away_count = members.count(member => member.back_on is not none)
  edge = radius + (if away_count > 0 { away_offset + away_seat_radius } else { seat_radius })
  (across, down) = (edge + 102.0, edge + 37.0)

  <svg
    viewBox="{-across} {-down} {2.0 * across} {2.0 * down}"
    role="img"
    aria-label="A ring of {members.size.with_noun("member", "members")}"
  >
    <circle class="middle" r={radius - 48.0}/>
    <g transform="scale({radius / least_radius})">
      <text class="count" y="6">"{members.size}"</text>
      <text class="caption" y="32">"in the ring"</text>
      if away_count > 0 { <text class="caption" y="50">"({away_count} away)"</text> }
    </g>
    for i, member in members {
      angle = step * F64(i - top)
      if member.watcher is some(watcher) {
        <g
          class="arrow {quiet.warmth(member.quiet_days).name}"
          class.next={member.is_most_overlooked}
        >
          <title>"{watcher} watches {member.name}"</title>
          <Arrow
            radius={radius}
            start={angle - step * F64(seats_from_watcher(members, i))}
            end={angle}
          />
        </g>
      }
      <Seat member={member} radius={radius} angle={angle} across={across}/>
    }
  </svg>
}

fn seats_from_watcher(members: [Member], at: Int) -> Int {
  var seats = 1
  while seats < members.size and members[(at - seats).floor_mod(members.size)].back_on is not none {
    seats += 1
  }

  seats
}

// Angles are in degrees, clockwise from the top.
fn point(radius: F64, angle: F64) -> (F64, F64) {
  (radius * (angle * degree).sin(), -radius * (angle * degree).cos())
}

view Arrow(radius: F64, start: F64, end: F64) {
  (tail, head) = (start + clearance(radius, 6.0), end - clearance(radius, 14.0))
  ((x1, y1), (x2, y2)) = (point(radius, tail), point(radius, head))
  large_arc = if head - tail > 180.0 { 1 } else { 0 }

  <path class="shaft" d="M {x1} {y1} A {radius} {radius} 0 {large_arc} 1 {x2} {y2}"/>
  <path class="head" d="M -1 -6 L 10 0 L -1 6 Z" transform="translate({x2} {y2}) rotate({head})"/>
}

// The angle that takes an arrow from a seat's center to `gap` beyond its edge.
fn clearance(radius: F64, gap: F64) -> F64 { (seat_radius + gap) / radius / degree }

view Seat(member: Member, radius: F64, angle: F64, across: F64) {
  is_away = member.back_on is not none
  (distance, size) = if is_away {
    (radius + away_offset, away_seat_radius)
  } else {
    (radius, seat_radius)
  }

  (x, y) = point(distance, angle)

  <g class="seat" class.me={member.is_me} class.away={is_away}>
    if member.back_on is some(monday) {
      <title>"{member.name} is away until {monday_name(monday)}"</title>
    }
    <circle cx={x.round()} cy={y.round()} r={size}/>
    <text class="initial" x={x} y={y}>{first_letters(member.name.trim(), 1)}</text>
    <SeatName
      name={if member.is_me { "You" } else { first_name(member.name) }}
      side={side_of(x)}
      at={point(distance + size + name_gap, angle)}
      across={across}
    />
  </g>
}

// Which side of its seat a name is on. That's always away from the ring.
type Side = left | centered | right

fn side_of(x: F64) -> Side {
  if x < -centered_within { :left } else if x > centered_within { :right } else { :centered }
}

// A name beside its seat has the room from `at` to the picture's edge. Even ten letters can be too
// wide for that, and only HTML can measure them, so the style clips what doesn't fit.
view SeatName(name: Str, side: Side, at: (F64, F64), across: F64) {
  (x, y) = at
  (start, width) = match side {
    :left => (-across, across - x.abs())
    :centered => (x - centered_name_width / 2.0, centered_name_width)
    :right => (x, across - x.abs())
  }

  <foreignObject x={start} y={y - name_height / 2.0} width={width} height={name_height}>
    <div class="name" class.left={side is :left} class.right={side is :right}>{name}</div>
  </foreignObject>
}

// This chooses what the picture calls someone, however much room there is.
fn first_name(name: Str) -> Text {
  word = name.trim().cut(' ').0
  if word.char_count() <= most_letters { word } else { "{first_letters(word, letters_when_cut)}…" }
}

expect first_name(" Maximilian Ruiz") == "Maximilian" and first_name("Christopher") == "Christop…"

fn first_letters(name: Str, count: Int) -> Text {
  var letters = ""
  for letter in name.chars {
    if letters.char_count() < count { letters.push_char(letter) }
  }

  letters
}
