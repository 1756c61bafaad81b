// How an item mentions a key. Both the code in lives.stet and the terms in relations.stet use it.

pub type Role = use | introduce | share
