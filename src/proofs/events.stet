// The lemmas behind events.stet's claims, and the terms that only they and its helpers use.

part of events

pub proof fn conflict_is_clash(a: Event, b: Event) {
  require conflict(a, b)
  claim any resource: Text { clash(access_of(a, resource), access_of(b, resource)) }
}
