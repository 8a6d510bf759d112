// Where the explorer taps out a pattern and sends it.
import icons { Icon }
import ../../share/code { Action, Code }
import ../../share/tugs { Pattern, Tug }
import ./signs { ActionName, Marks, TugMark }

pub view TugPad(code: Code, edit draft: List<Tug>, on.send: Pattern) {
  live pattern = tugs.complete(@draft)

  <div class="slots" role="img" aria-label="Your pattern: {tugs.spoken(@draft)}">
    for place in 0..4 {
      <span class.next={place == @draft.size}>
        if @draft.get(place) is some(tug) { <TugMark tug={tug}/> }
      </span>
    }
  </div>
  <div class="keys">
    for tug in Tug.all {
      <button
        disabled={@pattern is not none}
        aria-label={key_label(tug)}
        on.click={@draft.push(tug)}
      >
        <TugMark tug={tug}/>
        {key_label(tug)}
        <kbd class="wide-only">{key_label(tug)[..1]}</kbd>
      </button>
    }
    <button aria-label="Undo a tug" disabled={@draft.is_empty()} on.click={_ = @draft.pop()}>
      <Icon name={icons.undo_2}/>
    </button>
  </div>
  <div class="code" role="group" aria-label="Your code">
    for meaning in Action.all {
      agreed = code.pattern_for(meaning)
      <button
        class="plain"
        aria-label="Signal {meaning.label}"
        aria-pressed={@pattern == some(agreed)}
        on.click={@draft = agreed[..]}
      >
        <ActionName meaning={meaning}/>
        <Marks pattern={agreed}/>
      </button>
    }
  </div>
  <button
    class="primary send"
    disabled={@pattern is none}
    autofocus={@pattern is not none}
    on.click={if @pattern is some(pattern) { await on.send(pattern) }}
  >
    "Tug the rope"
  </button>
}

table key_label(tug: Tug) -> Str {
  :short => "Short"
  :long  => "Long"
}
