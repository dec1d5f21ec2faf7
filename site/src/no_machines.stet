// What an empty board shows in place of its machines.
import icons { Icon }
import ./forms

pub view NoMachines() {
  <div class="empty">
    <Icon name={icons.server}/>
    <h2>"No machines yet"</h2>
    <p>"Enter each machine's memory and processors. Then add services, and place their copies."</p>
    <button class="primary" on.click={forms.open(:machine(none))}>"Add your first machine"</button>
  </div>
}
