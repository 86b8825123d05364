// A small picture of each landmark. They're in order of height, but not to scale.
import ../../share/terms { Landmark }

pub view LandmarkArt(landmark: Landmark) {
  <svg viewBox="0 0 96 72" aria-hidden="true">
    match landmark {
      :willow => <Willow/>
      :mill => <Mill/>
      :tower => <Tower/>
      :crag => <Crag/>
    }
    <path class="ground" d="M10 70h76"/>
  </svg>
}

view Willow() {
  <path class="wood" d="M45 70l1-20h4l1 20z"/>
  <path class="leaves" d="M31 63q-2-23 17-23t17 23l-4-7-3 8-4-10-6 3-6-3-4 10-3-8z"/>
}

view Mill() {
  <path class="stone" d="M38 70l4-27h12l4 27z"/>
  <path class="roof" d="M40 44l8-9 8 9zM45 70v-8h6v8z"/>
  <path class="sails" d="M35 28l26 26M61 28l-26 26"/>
}

view Tower() {
  <path class="stone" d="M40 70V29h16v41z"/>
  <path class="roof" d="M37 30l11-18 11 18z"/>
  <path class="wood" d="M45 43v-6q3-5 6 0v6zM45 70v-8q3-5 6 0v8z"/>
}

view Crag() {
  <path class="cliff" d="M16 70l14-32 6 4L48 2l10 24 6-2 16 46z"/>
  <path class="snow" d="M48 2l7 17-5-2-3 5-4-3z"/>
}
