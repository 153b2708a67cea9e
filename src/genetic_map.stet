// Where each site lies, in centimorgans. A map's text has a point on each line, as `SITE CM`.
import ./centimorgans { Millionths, Thousandths }
import ./lines { blanks, content_of }
import ./panel { Site, max_sites }

pub table Problem | message: LogLine {
  not_a_point     | "expected SITE CM"
  bad_site        | "SITE must be a whole number from 0 to 4294967295"
  bad_position    | "CM must be a number from 0 to 100000, with at most six decimals"
  site_not_rising | "SITE must be greater than the one before"
  position_falls  | "CM can't be less than the one before"
}

pub type BadMap = line(number: Int, problem: Problem) | too_few_points

BadMap is Shown {
  fn text(self) -> LogLine {
    match self {
      :line(number, problem) => "map: line {number}: {problem.message}"
      :too_few_points => "map: it needs at least two points"
    }
  }
}

data Point { site: Site, position: Millionths }

// It has no points if no map was given.
pub type GeneticMap { points: List<Point> }
  claim are_rising(@points)

// A map that's being read.
pub type Draft { points: List<Point>, line_count: Int }
  claim are_rising(@points)

spec fn are_rising(points: [Point]) -> Bool {
  every later in 0..points.size {
    every at in 0..later {
      points[at].site < points[later].site and points[at].position <= points[later].position
    }
  }
}

pub fn Draft.new() -> Draft { Draft { points: [], line_count: 0 } }

pub fn Draft.add_line(edit self, line: [u8]) {
  @line_count += 1
  content = content_of(line) else return
  @add(parse_point(content)) catch problem { fail BadMap.line(@line_count, problem) }
}

fn Draft.add(edit self, point: Point) {
  if @points.last() is some(last) {
    if point.site <= last.site { fail Problem.site_not_rising }
    if point.position < last.position { fail Problem.position_falls }
  }

  @points.push(point)
}

pub fn Draft.finish(take self) -> GeneticMap {
  if @points.size < 2 { fail BadMap.too_few_points }
  GeneticMap { points: take @points }
}

fn parse_point(content: [u8]) -> Point {
  (digits, some(rest)) = content.cut_in(blanks) else fail Problem.not_a_point
  site = digits.parse_digits_max(10, max_sites) else fail Problem.bad_site
  position = centimorgans.parse(rest.trim_start()) else fail Problem.bad_position
  Point { site, position: position.millionths }
}

// Site k is at k/1000 cM.
pub fn GeneticMap.uniform() -> GeneticMap { GeneticMap { points: [] } }

// The site's exact position rounds down to this many thousandths.
pub spec fn GeneticMap.has_position(self, site: Int, position: Int) -> Bool {
  last = @points.last() else return position == site
  (if site <= @points[0].site { position == @points[0].position / 1000 })
    and (if site >= last.site { position == last.position / 1000 })
    and every at in 1..@points.size {
      if @points[at - 1].site <= site < @points[at].site {
        position == on_line(@points[at - 1], @points[at], site) / 1000
      }
    }
}

// Each point's position is weighted by how near it is.
spec fn on_line(left: Point, right: Point, site: Int) -> Int {
  (left.position * (right.site - site) + right.position * (site - left.site))
    / max(right.site - left.site, 1)
}

pub fn GeneticMap.position(self, site: Site) -> Thousandths {
  claim @has_position(site, result)

  if @points.is_empty() { return u32(site) }
  next = @points.partition_point(point => point.site <= site)
  millionths = if next == 0 {
    @points[0].position
  } else if next == @points.size {
    @points[next - 1].position
  } else {
    between(@points[next - 1], @points[next], site)
  }

  u32(millionths / 1000)
}

// Rounds down to a millionth. The product can need 69 bits.
fn between(left: Point, right: Point, site: Site) -> Millionths {
  proved require left.site <= site < right.site, left.position <= right.position
  claim result == on_line(left, right, site)
  claim left.position <= result <= right.position

  rise = (right.position - left.position).mul_div(site - left.site, right.site - left.site, :floor)
  left.position + (rise else panic("the site is between the points"))
}

pub fn GeneticMap.length(self, start: Site, end: Site) -> Thousandths {
  @position(end) - @position(start)
}

// So no tract has a negative length.
pub proof fn positions_never_fall(map: GeneticMap, start: Site, end: Site) {
  require start <= end
  claim map.position(start) <= map.position(end)
}
