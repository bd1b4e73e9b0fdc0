// The ring that shows how far the viewer's touch reaches.
import shading { Rgb, Vec2, abs, black, smoothstep }
import ./camera { Camera }

// `center` is a point in the picture. A black halo can't be seen.
pub data Halo { center: Vec2 = Vec2.zero(), radius: F32 = 1, color: Rgb = black }

pub fn Halo.light_at(self, point: Vec2, camera: Camera) -> Rgb {
  distance = (point - @center).length()
  line = smoothstep(1.6, 0.4, abs(distance - @radius) * camera.radius)
  wash = if distance < @radius { (distance / @radius).powi(6) * 0.12 } else { 0 }
  @color * (line + wash)
}
