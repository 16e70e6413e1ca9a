// The buttons that choose a tool, and the one that puts back what the fingers moved.
import icons { Icon }
import ./current
import ./elements
import ./hands { Tool }

fn icon_of(tool: Tool) -> icons.Drawing {
  match tool {
    :mist => icons.spray_can
    :sun => icons.sun
    :seeds => icons.wheat
    :fingers => icons.hand
  }
}

pub view Toolbox() {
  <div class="toolbox" role="group" aria-label="Tools">
    for tool in Tool.all {
      <button
        class="tool tool-{tool.name}"
        aria-label={tool.label}
        aria-pressed={hands.tool == tool}
        on.click={hands.choose(tool)}
      >
        <Icon name={icon_of(tool)} class="emblem"/>
        <strong>{tool.label}</strong>
        // Both wordings take up their room at any hour, so that dusk doesn't move the picture.
        <small>
          is_away = tool == :sun and elements.weather.light == :night
          <span class.unsaid={is_away}>{tool.advice}</span>
          if tool == :sun { <span class.unsaid={not is_away}>"Back at dawn"</span> }
        </small>
      </button>
    }
    <button
      class="put-back"
      disabled={not current.meadow.can_put_back()}
      on.click={hands.put_back()}
    >
      <Icon name={icons.undo_2} class="emblem"/>
      <strong>"Put back"</strong>
    </button>
  </div>
}
