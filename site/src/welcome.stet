// What a visitor sees, at any address that needs an account.
import router
import ./geometry { Arm, Scale }
import ./gorge { Cliff, Figure, Gorge, Spans }
import ./how_to_play { HowToPlay }
import ./sign_in { SignInForm }

pub view Welcome() {
  <main class="flow">
    <hgroup>
      <h1>"Meet in the Middle"</h1>
      <p>"Two friends build one bridge from opposite banks, and neither knows the other's unit."</p>
    </hgroup>
    if router.segments().first() == "join" {
      <p class="alert primary">
        "You've been invited to a game. Sign in or create an account to join it."
      </p>
    }
    <div class="front">
      <div class="card scene"><NearMiss/></div>
      <SignInForm/>
    </div>
    <section><h2>"How to play"</h2><HowToPlay/></section>
  </main>
}

// A made-up game in which both builders have got to 42, each in their own unit.
view NearMiss() {
  live scale = Scale { low: 0, high: 20 }
  live west = Arm { side: :west, spans: 4, edge: 90.0, middle: 400.0 }
  live east = Arm { ..@west, side: :east }

  <Gorge label="Two halves of a bridge that don't meet. One ends at 42 herons, and the other at 42 oars.">
    <Cliff side={:west} edge={90.0} y={@scale.y(8)}/>
    <Cliff side={:east} edge={90.0} y={@scale.y(12)}/>
    <Spans arm={@west} scale={@scale} heights={[8, 9, 10, 10, 10]}/>
    <Spans arm={@east} scale={@scale} heights={[12, 13, 14, 14, 14]}/>
    <g class="west"><Figure x={335.0} y={@scale.y(10)} text="“I'm at 42.”" is_main={true}/></g>
    <g class="east"><Figure x={465.0} y={@scale.y(14)} text="“So am I!”" is_main={true}/></g>
  </Gorge>
}
