// A seal, which is gold once it has been earned.
import icons { Icon }
import ./rules/honors { Seal }

pub view SealMark(seal: Seal, is_earned: Bool) {
  live label = "{seal.title}: {if is_earned { "yes" } else { "no" }}"

  <span class="seal" class.earned={is_earned} role="img" aria-label={@label}>
    match seal {
      :summit => <Icon name={icons.flag}/>
      :swarm => <Icon name={icons.sparkles}/>
      :unbroken => <Icon name={icons.zap}/>
    }
  </span>
}
