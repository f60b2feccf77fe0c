// While a pan is carried, dotted lines show where the lively icicles drip.
import gpu
import graphics { RenderPass }
import shading { Quad, Rgba, Vec2, modulo, rgb, vec2 }
import ../rules/world { World }
import ./brush { Brush, paint_each }
import ./light { Light }

// The dots are closer together under a quicker drip.
data Guide { from: Vec2, to: Vec2, spacing: F32 }

pub fn draw(edit pass: RenderPass, world: World, light: Light) {
  guides = world.promising_drips().map(icicle => Guide {
    from: icicle.tip().center(),
    to: world.landing_of(icicle).center(),
    spacing: 2 + F32(icicle.period) * 0.5,
  })

  paint_each(
    edit pass,
    gpu.Buffer.of(guides),
    light,
    guide => Quad.stroke(guide.from, guide.to, 3.5),
    Guide.paint,
  )
}

fn Guide.paint(self, place: Vec2, light: Light) -> Rgba {
  at = place - @from
  dot = vec2(at.x, modulo(at.y - light.seconds * 8, @spacing) - @spacing / 2).length() - 0.8
  shape = min(max(dot, max(-at.y, place.y - @to.y)), at.length() - 2)
  var brush = Brush { pixel: light.pixel }
  brush.fill(shape - 0.6, rgb(0.02, 0.03, 0.1))
  brush.fill(shape, rgb(1, 1, 1))
  brush.paint
}
