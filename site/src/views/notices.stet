// Words that lie over the top of the tank, and let touches through.
import ../saves

pub view Notices() {
  <div class="notices">
    <div role="alert">
      if saves.has_failed { <p class="unsaved">"This browser can’t save."</p> }
    </div>
  </div>
}
