import ../../src/characters { Share }

// The share of colleagues who were fooled. Its children say whose it is, or of what.
pub view ShareBar(share: Share, children: view()) {
  <li class="share" class.is-best={share.is_best}>
    <span class="name">children()</span>
    <small class="muted">"fooled {share.fooled} of {share.chances}"</small>
    <strong class="number">"{share.percent}%"</strong>
    <span class="track" aria-hidden="true"><span style.width="{share.percent}%"></span></span>
  </li>
}
