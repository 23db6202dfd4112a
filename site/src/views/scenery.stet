// The drawings on the stage. Each is drawn in tiles, and placed by the camera.
import ./camera { Camera }

pub const hero_height = 1.0

pub view Backdrop(camera: Camera) {
  <defs>
    <linearGradient id="sky" x2="0" y2="1">
      <stop offset="0" stop-color="#14153a"/>
      <stop offset="0.5" stop-color="#352868"/>
      <stop offset="0.8" stop-color="#8a4478"/>
    </linearGradient>
    <pattern id="earth" width="1" height="1" patternUnits="userSpaceOnUse">
      <rect width="1" height="1" fill="#1d1830"/>
      <rect x="0.025" y="0.025" width="0.95" height="0.95" rx="0.06" fill="#3b2f52"/>
      <path d="M.18 .42h.2v.1h-.2zM.6 .7h.22v.1h-.22zM.66 .28h.1v.08h-.1z" fill="#4a3c66"/>
    </pattern>
    <pattern id="coping" width="0.5" height="1" patternUnits="userSpaceOnUse">
      <path d="M0 0h.5v.14h-.25v.09h-.25z" fill="#6f5b9c"/>
      <rect width="0.5" height="0.06" fill="#b7a3e8"/>
    </pattern>
    <pattern id="spikes" width="0.34" height="1" patternUnits="userSpaceOnUse">
      <path d="M0 .36L.17 0L.34 .36V1H0z" fill="#171228"/>
    </pattern>
    <pattern id="grid" width="1" height="1" patternUnits="userSpaceOnUse">
      <path d="M0 0h1v.02H.02V1H0z" fill="#ffffff12"/>
    </pattern>
  </defs>
  <rect width={camera.width} height={camera.height} fill="url(#sky)"/>
  <g transform="scale({camera.width / 100.0} {camera.height / 100.0})">
    <path
      class="stars"
      d="M6 14h0M15 31h0M22 8h0M31 22h0M44 16h0M58 12h0M69 19h0M77 25h0M86 14h0M95 33h0"
    />
    <path
      fill="#2c2152"
      d="M0 66L9 50L16 58L27 41L39 62L48 53L60 68L72 46L81 57L89 48L100 62V100H0z"
    />
    <path fill="#251b45" d="M0 74L12 65L24 76L37 68L52 82L66 70L79 78L91 66L100 73V100H0z"/>
  </g>
}

// A grid of tiles that lines up with the near edge.
pub view Grid(camera: Camera, near_edge: F64) {
  bounds = camera.bounds

  <rect
    transform={camera.place(near_edge, 0.0)}
    x={bounds.left - near_edge}
    y={-bounds.top}
    width={bounds.right - bounds.left}
    height={bounds.top - bounds.bottom}
    fill="url(#grid)"
  />
}

// A ledge that runs from its corner to `end`, which may be on either side of it.
pub view Ledge(camera: Camera, edge: F64, top: F64, end: F64, ...g) {
  (x, width) = (min(0.0, end - edge), (end - edge).abs())

  <g transform={camera.place(edge, top)} ...>
    <rect x={x} width={width} height={max(0.0, top - camera.bounds.bottom)} fill="url(#earth)"/>
    <rect x={x} width={width} height="0.3" fill="url(#coping)"/>
  </g>
}

pub view Pit(camera: Camera, near_edge: F64, far_edge: F64, floor: F64) {
  <g transform={camera.place(near_edge, floor)}>
    <rect width={far_edge - near_edge} height="1" fill="url(#spikes)"/>
    <rect
      y="0.9"
      width={far_edge - near_edge}
      height={floor - camera.bounds.bottom}
      fill="#171228"
    />
  </g>
}

// The hero's body is exactly its collision box. The origin is its front foot.
pub view Hero(camera: Camera, front: F64, feet: F64, width: F64, is_hurt: Bool) {
  eye = min(0.13, width / 6.0)

  <g class="hero" class.hurt={is_hurt} transform={camera.place(front, feet)}>
    <rect class="body" x={-width} y={-hero_height} width={width} height={hero_height} rx="0.07"/>
    <rect class="band" x={-width} y="-0.86" width={width} height="0.14"/>
    <path class="band" d="M{-width} -.86l-.26 -.1v.14l.14 .04l-.16 .12l.1 .08l.18 -.14z"/>
    for i in 1..=2 {
      <rect
        class="eye"
        x={-eye * 2.0 * F64(i)}
        y={if is_hurt { -0.52 } else { -0.62 }}
        width={eye}
        height={if is_hurt { 0.06 } else { 0.22 }}
      />
    }
  </g>
}

pub view Ghost(camera: Camera, front: F64, feet: F64, width: F64) {
  <rect
    class="ghost-hero"
    transform={camera.place(front, feet)}
    x={-width}
    y={-hero_height}
    width={width}
    height={hero_height}
    rx="0.07"
  />
}
