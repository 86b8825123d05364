// The rules, for someone who has never played.
import icons { Icon }
import ../../share/terms { largest_unit, smallest_unit, steepest }

pub view HowToPlay() {
  <ol class="steps">
    <li>
      <Icon name={icons.ruler}/>
      <h3>"You each have your own unit"</h3>
      <p>
        "One of you might count in herons, and the other in oars. Each unit is a whole number of pebbles, from {smallest_unit} to {largest_unit}, but nobody is told how many."
      </p>
    </li>
    <li>
      <Icon name={icons.trending_up}/>
      <h3>"Build one span a round"</h3>
      <p>
        "Raise or lower it by up to {steepest} of your units. You both count heights up from the river, but you see only your own half."
      </p>
    </li>
    <li>
      <Icon name={icons.telescope}/>
      <h3>"Survey twice, and talk"</h3>
      <p>
        "A survey gives you each the same landmark's height, rounded down. Compare your readings. Taller landmarks tell you more, but they leave the mist later."
      </p>
    </li>
    <li>
      <Icon name={icons.notebook_pen}/>
      <h3>"Note what you're told"</h3>
      <p>
        "Note your partner's readings, and your private notebook lists every conversion that fits. Note their tip each round too, and it shows the best ending for each. To save typing, press the notebook's “Fill in” button, which notes the height and readings that they've sent with the buttons under your messages."
      </p>
    </li>
    <li>
      <Icon name={icons.target}/>
      <h3>"Agree on a target"</h3>
      <p>
        "Propose an ending, or type an end height for each of you. If your partner agrees, your picture marks your end, and you alone are warned if it's slipping out of reach. A target is only talk: it's never checked, it binds no span, and either of you can drop it."
      </p>
    </li>
    <li>
      <Icon name={icons.flag}/>
      <h3>"Meet in the middle"</h3>
      <p>
        "After the last span, you see both halves at true scale, and your target's true heights. Every game is dealt so that you can meet exactly."
      </p>
    </li>
  </ol>
  <p class="example">
    <b>"For example: "</b>
    "you read the tower as 27 herons, and your partner reads 19 oars. That's close to 7 herons for every 5 oars, so you might aim for 42 herons while they aim for 30 oars."
  </p>
}
