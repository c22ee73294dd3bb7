// What the board is for, as a visitor and a neighbor are told.
import icons { Icon }
import ./layout { Shell }
import ./sign_in { SignInForm }

pub view Welcome() {
  <div class="welcome">
    <div class="stack">
      <p class="row name"><Icon name={icons.house_heart}/>"Free to a Good Home"</p>
      <h1>"It goes to the neighbor who needs it, however late they saw it."</h1>
      <p class="muted lead">
        "Pass on what you no longer use, and ask for what you do. When a post closes, everyone who asked is ranked by three things."
      </p>
    </div>
    <div class="door"><SignInForm/></div>
    <RankingRules/>
  </div>
}

view HowItWorksScreen() at "/how-it-works" in Shell {
  <title>"How it works"</title>
  <hgroup>
    <h1>"How it works"</h1>
    <p>"When a post closes, everyone who asked is ranked by three things, in this order."</p>
  </hgroup>
  <div class="card"><RankingRules/></div>
  <dl class="questions">
    <Question question="What happens after closing?">
      "The giver offers the item to the first in line. If they pass, or haven't come after a day, the giver can offer it to the next."
    </Question>
    <Question question="Can my place change?">
      "Yes. Offers count as gifts, so places can change while a line waits for an offer, and you aren't emailed when they do. An offer fixes its own line until it ends, and you never lose one because someone's gifts have changed."
    </Question>
    <Question question="Can I rejoin a line that I left?">
      "Yes, until the item is gone, unless you turned down its offer or the giver moved on from you. You come back as if you'd never left, though an offer that's running stays with its holder. If your star was there, it comes back with you, so you can't rejoin while it's held in another line."
    </Question>
    <Question question="What if I'm giving away a lot at once?">
      "Use Offer everything, in My giveaways. It shares your items out by the same rules, and shows you who would get what before you confirm."
    </Question>
    <Question question="When do I get my star back?">
      "You can move it until its post closes. Then it stays until you pick the item up, leave the line, or the item is gone."
    </Question>
    <Question question="What counts as a gift?">
      "Everything that you've picked up, and each offer that you hold, from any giver. An offer stops counting if it ends without a pickup. Asking costs nothing, and nor does passing. If a pickup is recorded that didn't happen, report the post, and an organizer can strike it out."
    </Question>
    <Question question="Who sees my address?">
      "Only the neighbor who has your offer, and only while they have it. Organizers can't see it."
    </Question>
    <Question question="Who sees that I asked?">
      "The giver does. Others in the same line see your star, your count of gifts and when you asked, without your name. That count is only a total, and doesn't say which posts it comes from or how much of it is offers. Organizers see who a pickup was recorded for."
    </Question>
    <Question question="What if a post isn't suitable?">
      "Report it from its page. Only the organizers read reports, and they can remove a post."
    </Question>
  </dl>
}

view RankingRules() {
  <ol class="rules">
    <Rule icon={icons.star} heading="First, your star">
      "Everyone has one, for the request that matters most."
    </Rule>
    <Rule icon={icons.gift} heading="Then, fewest gifts">
      "Whoever has received the least goes ahead. Offers that they hold count too."
    </Rule>
    <Rule icon={icons.clock} heading="Last, who asked first">"Being quick only breaks a tie."</Rule>
  </ol>
}

view Rule(icon: icons.Drawing, heading: Str, children: view()) {
  <li class="media">
    <span class="emblem"><Icon name={icon}/></span>
    <div><h2>{heading}</h2><p class="muted">children()</p></div>
  </li>
}

view Question(question: Str, children: view()) {
  <div><dt>{question}</dt><dd>children()</dd></div>
}
