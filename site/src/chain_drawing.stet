// Draws a phrase's chain, with an arrow from each version to those that were translated from it.
// It's a nested list, so a screen reader hears the same shape, and the style sheet adds the arrows.
import ../../share/status { Status }
import ../../src/doubts { ShownDoubt }
import ../../src/shown { ShownVersion }
import ./badges { StatusIcon, status_label, status_tone }
import ./doubt_list { doubts_about }
import ./original { is_original }

pub view ChainDrawing(versions: [ShownVersion], open: [ShownDoubt]) {
  <figure>
    <div class="chain" role="group" aria-label="The chain of translations">
      <Branches versions={versions} open={open} source={none}/>
    </div>
    if versions.size > 1 {
      <figcaption>
        <KeyEntry status={:current}/>
        <KeyEntry status={:source_changed}/>
        <KeyEntry status={:waiting}/>
        if versions.any(it => it.status == :in_doubt) { <KeyEntry status={:in_doubt}/> }
      </figcaption>
    }
  </figure>
}

view KeyEntry(status: Status) { <span class="{status.name}">{status_label(status)}</span> }

// The versions that were made from `source`, each with its own branches.
view Branches(versions: [ShownVersion], open: [ShownDoubt], source: Str?) {
  live made = versions.filter(it => it.route.last()?.code == source)

  if not @made.is_empty() {
    <ul>
      for version in @made key version.language.code {
        <li class="{version.status.name}">
          <Node version={version} doubt_count={doubts_about(version.language, open).size}/>
          <Branches versions={versions} open={open} source={version.language.code}/>
        </li>
      }
    </ul>
  }
}

view Node(version: ShownVersion, doubt_count: Int) {
  <a href="#in-{version.language.code}" class.original={is_original(version)}>
    <strong>{version.language.name}</strong>
    if is_original(version) {
      <small>"Original"</small>
    } else {
      <small class={status_tone(version.status)}>
        <StatusIcon status={version.status}/>{status_label(version.status)}
      </small>
    }
    if doubt_count > 0 {
      <span class="tally">{doubt_count.with_noun("doubt", "doubts")}</span>
    }
  </a>
}
