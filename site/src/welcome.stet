// What people see before they're in the club.
import icons { Icon }
import ../../share/reach { Reach }
import ./sign_in { SignInForm }
import ./wall { Flower, Lane, Wall }

const example: List<Lane> = [
  Lane {
    hands: :mine,
    label: "You pot seedlings",
    reach: Reach { low: 40, high: 130 },
    flowers: [Flower { number: 1, height: 80, hands: :mine }],
  },
  Lane {
    hands: :theirs,
    label: "They tie up vines",
    reach: Reach { low: 110, high: 230 },
    flowers: [Flower { number: 2, height: 195, hands: :theirs }],
  },
]

pub view Welcome() {
  <main class="welcome">
    <hgroup>
      <h1><span class="theirs">"High jobs,"</span>" "<span class="mine">"low jobs"</span></h1>
      <p>
        "Trade the garden jobs that you can't reach for ones that you do well. It's an even swap, so help goes both ways."
      </p>
    </hgroup>
    <SignInForm/>
    <div class="picture"><Wall lanes={example}/></div>
  </main>
}

// The shell follows changes, so their screen takes this one's place as soon as they're admitted.
pub view Waiting() {
  <div class="card stack sign-in">
    <Icon name={icons.sprout} class="emblem"/>
    <h1>"Thanks for joining"</h1>
    <p>
      "An organizer has to admit you first, since members visit each other's gardens. We'll email you when they have."
    </p>
  </div>
}
