// What a guest sees: how many vouches they have, and the work that they've done.
import locale
import ../../src/asks
import ../../src/progress { OwnProject, Progress }
import ./marks { Marks }
import ./parts { byline }

pub view GuestHome(name: Str, progress: Progress) {
  <div class="card progress">
    <Marks count={progress.count} class="emblem"/>
    <hgroup>
      <p>"Hello, {name}"</p>
      <h1>"You have {progress.count} of 3 vouches"</h1>
      <p>{next_step(progress.count)}</p>
    </hgroup>
  </div>
  <div class="columns">
    <section class="wide">
      <h2>"Your projects"</h2>
      if progress.projects.is_empty() {
        <p class="empty">"Your projects will appear here once a coordinator has recorded them."</p>
      }
      <ul class="list">
        for project in progress.projects { <ProjectRow project={project}/> }
      </ul>
    </section>
    <HowJoiningWorks/>
  </div>
}

table next_step(count: Int) -> Str {
  0    => "Members can vouch for you once you've worked on a project together."
  1    => "That's a start. The next has to come from another member, on another project."
  2    => "You need one more, from a third member on a third project."
  else => "That's all the vouches you need. The decision is now with the collective."
}

// The row takes the focus when its button goes.
view ProjectRow(project: OwnProject) {
  <li class="own-project" tabindex="-1">
    <div>
      <strong>{project.title}</strong>
      if not project.teammates.is_empty() { <small>"With {locale.list(project.teammates)}"</small> }
    </div>
    <span class="muted">{byline([project.client, "{project.year}"])}</span>
    if project.ask is some(ask) {
      <p class="asking">
        "You asked {locale.list(ask.names)} on {locale.moment_date(ask.asked_at)}."
      </p>
    } else if project.can_ask {
      <p class="asking">
        <button
          class="small"
          aria-label="Ask for a vouch on {project.title}"
          on.click={await Server.asks.ask(project.handle)}
        >
          "Ask for a vouch"
        </button>
      </p>
    }
  </li>
}

view HowJoiningWorks() {
  <section>
    <h2>"How joining works"</h2>
    <ol class="steps">
      <li>"Members vouch for you by citing projects that you shared."</li>
      <li>
        "You need three different members on three different projects. A whole team on one project counts once."
      </li>
      <li>"Once you have three, members get some days' notice before you can be admitted."</li>
      <li>
        "A coordinator then admits you, unless a member has an open concern. Concerns stay among members, and this page looks the same with or without one."
      </li>
    </ol>
  </section>
}
