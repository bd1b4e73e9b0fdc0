// The glitter that shows where the crystals are. Specks fall everywhere, at the speed that crystals
// would, but each one only shines while the cells around it hold enough of them. So the specks
// follow the planet, and never change it.
import gpu
import graphics { RenderPass }
import shading {
  Quad, Rgba, Vec2, abs, cos, exp, modulo, random, rgb, saturate, sign, sin, smoothstep, sqrt, vec2,
  white,
}
import ../planet/transport { settling_speed, slowest_fall }
import ./camera { Camera, cell_angle, grid, radius_at }
import ./interior { packed }
import ./maps { Maps }

const speck_count = 36_000
const lifetime: F32 = 100

// Some specks begin above the clouds, or the top layers would run out of them.
const headroom: F32 = 14

// `age` is in steps. `rank` runs from 0 to 1, and says how heavy a shower this speck needs.
data Speck {
  place: Vec2,
  velocity: Vec2 = Vec2.zero(),
  seed: u32,
  rank: F32,
  age: F32 = 0,
  shine: F32 = 0,
}

fn Speck.new(seed: u32) -> Speck {
  place = vec2(random(seed) * grid.x, random(seed +% 1) * (grid.y + headroom) - headroom)
  Speck { place, seed, rank: random(seed +% 2) }
}

pub type Diamonds { specks: gpu.Buffer<Speck> }

pub fn Diamonds.new() -> Diamonds {
  specks = gpu.Buffer.filled_by(speck_count, k => {
    Speck { ..Speck(u32.wrap(k) *% 4), age: F32(k) / F32(speck_count) * lifetime }
  })

  Diamonds { specks }
}

pub fn Diamonds.fall(edit self, maps: Maps, steps: F32) {
  @specks.each((_, edit speck) => {
    if speck.age > lifetime { speck = Speck(speck.seed +% 4 * speck_count) }
    speck.fall(maps.flow_at(speck.place), steps)
    speck.shine = speck.shine_among(maps.matter_at(speck.place).crystal)
  })
}

fn Speck.fall(edit self, flow: Vec2, steps: F32) {
  @velocity = vec2(flow.x, max(flow.y + F32(settling_speed), F32(slowest_fall)))
  @place += @velocity * steps
  @age += steps
}

// `crystal` is the fraction of the nearby cells that crystals fill.
fn Speck.shine_among(self, crystal: F32) -> F32 {
  if not (0 < @place.y < grid.y) { return 0 }
  needed = 0.0005 + @rank.pow(2.4) * 0.1
  fade = smoothstep(0, 10, @age) * smoothstep(lifetime, lifetime - 10, @age)

  // A packed drift has its own facets, which so many specks would hide.
  looseness = if @rank < 0.06 { 1 } else { smoothstep(packed * 1.6, packed, crystal) }
  smoothstep(needed, needed * 1.8, crystal) * fade * looseness
}

pub fn Diamonds.draw(self, edit pass: RenderPass, camera: Camera) {
  @draw_shining(
    edit pass,
    speck => speck.trail(camera),
    (uv, speck) => speck.trail_color(uv) * speck.strength(camera),
  )
  @draw_shining(
    edit pass,
    speck => speck.gem(camera),
    (uv, speck) => speck.gem_color(uv) * speck.strength(camera),
  )
}

// The two triangles of a quad.
const corners = [vec2(0, 0), vec2(1, 0), vec2(0, 1), vec2(0, 1), vec2(1, 0), vec2(1, 1)]

// This is `draw_quads` as one long list of triangles, without the dark specks. A software GPU draws
// that many times faster than it does an instance for each.
fn Diamonds.draw_shining(
  self,
  edit pass: RenderPass,
  place: pure fn(Speck) -> Quad,
  color: pure fn(Vec2, Speck) -> Rgba,
) {
  view = pass.camera
  pass.draw(
    :triangles,
    speck_count * 6,
    1,
    :add,
    (number, _) => {
      speck = @specks.items()[number / 6]
      if speck.shine == 0 { return none }
      (quad, uv) = (place(speck), corners[number % 6])
      corner = quad.center + quad.across * (uv.x * 2 - 1) + quad.down * (uv.y * 2 - 1)
      (view.project(corner), (uv, u32(number / 6)))
    },
    (_, (uv, k), _) => color(uv, @specks.items()[k]),
  )
}

// Most are dust, and a few are gems.
fn Speck.true_size(self) -> F32 {
  radius_at(@place.y) * cell_angle * (0.075 + @bigness() * 0.28)
}

// One that's smaller than a pixel would flicker, so it's drawn larger and fainter.
fn Speck.size(self, camera: Camera) -> F32 { max(@true_size(), 0.9 / camera.radius) }

fn Speck.strength(self, camera: Camera) -> F32 { sqrt(@true_size() / @size(camera)) }

fn Speck.bigness(self) -> F32 { random(@seed +% 3).powi(12) }

fn Speck.trail(self, camera: Camera) -> Quad {
  (tail, head) = (camera.point_of(@place - @velocity * 11), camera.point_of(@place))
  Quad.stroke(tail, head, @size(camera) * 0.7)
}

fn Speck.trail_color(self, uv: Vec2) -> Rgba {
  across = 1 - abs(uv.y * 2 - 1)
  rgb(0.2, 0.55, 1).with_alpha(uv.x.powi(2) * across * @shine * 0.4)
}

// A crystal flashes whenever it tumbles to face the viewer.
fn Speck.flash(self) -> F32 { saturate(sin(@tumble())).powi(40) * @shine }

fn Speck.tumble(self) -> F32 { @age * (0.05 + random(@seed) * 0.03) + @rank * 900 }

// How far the rays reach, in the gem's own sizes.
fn Speck.reach(self) -> F32 { 1.5 + @flash() * 4 }

fn Speck.gem(self, camera: Camera) -> Quad {
  Quad.square(camera.point_of(@place), @size(camera) * @reach())
}

fn Speck.gem_color(self, uv: Vec2) -> Rgba {
  offset = (uv * 2 - 1) * @reach()
  (x, y) = (abs(offset.x), abs(offset.y))

  // It's an octahedron, whose four front faces take turns to catch the light.
  body = smoothstep(1.15, 0.85, x * 1.35 + y)
  facet = 0.8 + 0.5 * sin(@tumble() * 2 + sign(offset.x) + sign(offset.y) * 2)
  rays = exp(min(x, y) * -5) * saturate(1 - max(x, y) / @reach()).powi(2)

  // Diamond splits light, so each flash has a color of its own.
  hue = @rank * 400 + @age * 0.15
  fire = white + rgb(cos(hue), cos(hue + 2.1), cos(hue + 4.2)) * 0.65
  (
    rgb(0.62, 0.86, 1.1) * (body * facet * @shine * (0.7 + @bigness() * 2))
      + fire * (rays * @flash() * 4)
  ).opaque()
}
