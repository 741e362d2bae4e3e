// The card about the child who is being followed.
import icons { Icon }
import ./controls
import ./portrait { Portrait }
import ./runs

pub view Card(child: Portrait) {
  <aside aria-label="The child that you're following">
    <div class="row">
      <h2>{child.name}</h2>
      <small>{child.details}</small>
      <button class="ghost icon small end" aria-label="Stop following" on.click={controls.let_go()}>
        <Icon name={icons.x}/>
      </button>
    </div>
    <p class="doing">{child.doing}</p>
    <p class="inheritance">{child.inheritance}</p>
    <div class="opinions">
      for opinion in child.opinions {
        <span
          class="run-{opinion.verdict.name}"
          role="img"
          tabindex="0"
          aria-label="{runs.name(opinion.run)}: fright {opinion.fright}, {opinion.verdict.name}"
          data-tip={runs.name(opinion.run)}
          style.height="{max(opinion.fright, 3)}%"
        ></span>
      }
      <div class="nerve" style.bottom="{child.nerve}%"><b>"nerve {child.nerve}"</b></div>
    </div>
    <small>"How scary each run looks to {child.name}, from left to right."</small>
  </aside>
}
