import ../rules/cast { Member }

// A dancer's initial, in their color.
pub view Token(member: Member) {
  <span class="token" role="img" aria-label={member.title} style.background-color={member.color}>
    {member.initial}
  </span>
}
