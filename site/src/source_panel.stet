// The half of the workbench that a translator reads from.
import ../../src/shown { ShownVersion }
import ../../src/workbench { Workbench }
import ./badges { StatusIcon, status_label, status_tone }
import ./change_list { ChangeList }
import ./doubt_actions { VersionDoubts }
import ./words { Difference, OwnName, Wording, route_of }

// `source` is the wording that they're reading, which may be older than the one in `bench`.
pub view SourcePanel(bench: Workbench, source: ShownVersion, on.choose: ShownVersion) {
  live latest =
    copy (bench.sources.first_where(it => it.language.code == source.language.code) else source)
  live is_overtaken = @latest.number != source.number

  // By language. Their words may come from any of these, so going back to one brings up the wording
  // that they read, with a warning if it's been corrected since.
  var last_read = Map<Text, ShownVersion>()

  fn switch_to(choice: ShownVersion) {
    @last_read[source.language.code] = source
    on.choose(@last_read.get(choice.language.code) else choice)
  }

  <div class="card stack source">
    <SourcePicker
      sources={bench.sources}
      chosen={source.language.code}
      on.choose={switch_to(value)}
    />
    <div>
      <Wording language={source.language} text={source.text}/>
      <small class="muted">{route_of(source)}</small>
    </div>
    <VersionDoubts phrase_id={bench.id} version={source} open={bench.doubts}/>
    if @is_overtaken {
      <div class="caution" role="alert">
        <strong>"The {source.language.name} was corrected while you were working."</strong>
        <Difference language={source.language} before={source.text} after={@latest.text}/>
        <p>"If you save now, your work is marked against the earlier wording above."</p>
        <button class="primary" on.click={on.choose(@latest)}>"Work from the new wording"</button>
      </div>
    } else {
      if @latest.status != :current {
        <p class="caution">
          "The {source.language.name} isn't current. You can work from it, but yours won't be current until it is."
        </p>
      }
      <ChangeList changes={bench.changes}/>
    }
  </div>
}

view SourcePicker(sources: [ShownVersion], chosen: Str, on.choose: ShownVersion) {
  <fieldset>
    <legend>"Translate from"</legend>
    <div class="choices">
      for choice in sources key choice.language.code {
        <button
          aria-label="From {choice.language.name}"
          aria-pressed={choice.language.code == chosen}
          data-tip={status_label(choice.status)}
          on.click={on.choose(choice)}
        >
          <span class={status_tone(choice.status)}><StatusIcon status={choice.status}/></span>
          <OwnName language={choice.language}/>
        </button>
      }
    </div>
  </fieldset>
}
