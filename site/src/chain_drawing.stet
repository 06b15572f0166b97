// Draws a phrase's chain, with an arrow from each version to those that were translated from it.
// It's a nested list, so a screen reader hears the same shape, and the style sheet adds the arrows.
import ../../src/shown { ShownVersion }
import ./badges { StatusIcon, status_label, status_tone }

pub view ChainDrawing(versions: [ShownVersion]) {
  <figure>
    <div class="chain" role="group" aria-label="The chain of translations">
      <Branches versions={versions} source={none}/>
    </div>
    if versions.size > 1 {
      <figcaption>
        <span class="current">"Current"</span>
        <span class="source_changed">"Its source has changed"</span>
        <span class="waiting">"Waiting on its source"</span>
      </figcaption>
    }
  </figure>
}

// The versions that were made from `source`, each with its own branches.
view Branches(versions: [ShownVersion], source: Str?) {
  live made = versions.filter(it => it.route.last()?.code == source)

  if not @made.is_empty() {
    <ul>
      for version in @made key version.language.code {
        <li class="{version.status.name}">
          <Node version={version}/>
          <Branches versions={versions} source={version.language.code}/>
        </li>
      }
    </ul>
  }
}

view Node(version: ShownVersion) {
  <a href="#in-{version.language.code}" class.original={version.route.is_empty()}>
    <strong>{version.language.name}</strong>
    if version.route.is_empty() {
      <small>"Original"</small>
    } else {
      <small class={status_tone(version.status)}>
        <StatusIcon status={version.status}/>{status_label(version.status)}
      </small>
    }
  </a>
}
