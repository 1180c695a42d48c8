import ./foundry
import ./timeline { Step }
import ./views/board { Board }
import ./views/clipping { ClippingPanel, ClippingScene }
import ./views/pour { PourPanel, PourScene }
import ./views/wax_panel { WaxPanel }

view Page() {
  <main class="dark">
    <header>
      <p class="eyebrow">"Lost-wax casting in Benin City"</p>
      <h1>"Wax Lines into Bronze"</h1>
      <Steps/>
    </header>
    match foundry.job {
      none => {
        <div class="scene"><Board/></div>
        <section class="panel"><WaxPanel/></section>
      }
      some(job) if foundry.step == :clip => {
        <div class="scene"><ClippingScene job={job}/></div>
        <section class="panel"><ClippingPanel job={job}/></section>
      }
      some(job) => {
        <div class="scene"><PourScene job={job}/></div>
        <section class="panel"><PourPanel/></section>
      }
    }
  </main>
}

view Steps() {
  <ol class="steps" aria-label="Steps">
    for step in Step.all {
      is_current = step == foundry.step
      <li
        class.done={Int(step) < Int(foundry.step)}
        aria-current={if is_current { "step" } else { none }}
      >
        {step.label}
      </li>
    }
  </ol>
}
