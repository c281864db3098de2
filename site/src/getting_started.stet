// What head office sees before it has any memos.
import router
import ../../src/sample

pub view GettingStarted(may_load_sample: Bool) {
  <ol class="steps">
    <li class="card">
      <h2>"Describe your stores"</h2>
      <p>"Choose what to keep about each, such as its region or whether it has a bakery."</p>
      <a href="/stores/details">"Choose details"</a>
    </li>
    <li class="card">
      <h2>"Invite their managers"</h2>
      <p>"Each manager sees only their own store's wording, and acknowledges it."</p>
      <a href="/people">"Invite people"</a>
    </li>
    <li class="card">
      <h2>"Write one memo"</h2>
      <p>
        "Limit passages to some stores, leave blanks for their details, and proofread each version."
      </p>
      if may_load_sample {
        <button class="link" on.click={router.push("/memos/{await Server.sample.load()}")}>
          "Try a sample chain"
        </button>
      }
    </li>
  </ol>
}
