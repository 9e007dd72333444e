import ./flower { Flower }
import ./water

pub view Pond() {
  <svg
    class="pond"
    id="pond"
    viewBox="-290 -290 580 580"
    role="img"
    aria-label="The paper lily on a pond"
  >
    if water.is_afloat {
      for ring in 0..3 {
        <circle class="ripple" r="400" style.animation-delay="{ring * 2}s"/>
      }
    }
    <Pad x={-270} y={262} size={1.0} turn={-40}/>
    <Pad x={285} y={-275} size={0.85} turn={140}/>
    <Pad x={262} y={270} size={0.4} turn={200}/>
    <Flower/>
  </svg>
}

view Pad(x: Int, y: Int, size: F64, turn: Int) {
  <g class="pad" transform="translate({x} {y}) scale({size}) rotate({turn})">
    <path d="M0 0L78 -16A80 80 0 1 0 78 16Z"/>
    <path d="M0 0L-68 0M0 0L-42 52M0 0L-42 -52M0 0L20 64M0 0L20 -64"/>
  </g>
}
