// The buttons that choose a tool.
import icons { Icon }
import ./hands { Tool }
import ./play

fn icon_of(tool: Tool) -> icons.Drawing {
  match tool {
    :mist => icons.spray_can
    :sun => icons.sun
    :seeds => icons.wheat
    :fingers => icons.hand
  }
}

pub view Toolbox() {
  <div class="toolbox" role="group" aria-label="Tools">
    for tool in Tool.all {
      <button
        class="tool tool-{tool.name}"
        aria-label={tool.label}
        aria-pressed={hands.tool == tool}
        on.click={hands.choose(tool)}
      >
        <Icon name={icon_of(tool)} class="emblem"/>
        <strong>{tool.label}</strong>
        <small>
          if tool == :sun and play.air.light == :night { "Back at dawn" } else { {tool.advice} }
        </small>
      </button>
    }
  </div>
}
