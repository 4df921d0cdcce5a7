// Hyphens make no difference wherever two epithets are compared.

pub fn drop(epithet: Str) -> Text { epithet.replace("-", "") }
