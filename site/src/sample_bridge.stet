// Made-up bridges, which illustrate the screens that come before a game.
import ./geometry { Arm, Scale }
import ./gorge { Cliff, Figure, Gorge, Spans }

const scale = Scale { low: 0, high: 40 }

// Two builders who have both got to 42, each in their own unit.
pub view NearMiss() {
  <Gorge label="Two halves of a bridge that don't meet, though both builders say that they're at 42.">
    <Halves west={[16, 18, 20, 20, 20]} east={[24, 26, 28, 28, 28]}/>
    <g class="west"><Figure x={335.0} y={scale.y(20)} text="“I'm at 42.”" is_main={true}/></g>
    <g class="east"><Figure x={465.0} y={scale.y(28)} text="“So am I!”" is_main={true}/></g>
  </Gorge>
}

// A bridge that meets, with this many spans on each side.
pub view Crossing(spans: Int) {
  <Gorge label="A bridge with {spans} spans from each bank">
    <Halves west={climb(14, spans)} east={climb(19, spans)}/>
  </Gorge>
}

fn climb(bank: Int, spans: Int) -> List<Int> {
  List.filled_by(spans + 1, joint => 26 - (26 - bank) * (spans - joint).pow(2) / spans.pow(2))
}

view Halves(west: [Int], east: [Int]) {
  live arm = Arm { side: :west, spans: west.size - 1, edge: 90.0, middle: 400.0 }

  <Cliff side={:west} edge={@arm.edge} y={scale.y(west[0])}/>
  <Cliff side={:east} edge={@arm.edge} y={scale.y(east[0])}/>
  <Spans arm={@arm} scale={scale} heights={west}/>
  <Spans arm={Arm { ..@arm, side: :east }} scale={scale} heights={east}/>
}
