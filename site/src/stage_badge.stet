import ../../src/contest { Stage }

pub view StageBadge(stage: Stage) {
  match stage {
    :drawing => <span class="badge warning">"Drawing"</span>
    :voting => <span class="badge primary">"Voting"</span>
    :revealed => <span class="badge success">"Revealed"</span>
  }
}
