// Which tab keeps the hill. This goes by a lock of the browser's, and not by a mark in its storage,
// so that it works when the storage is full.
import browser

pub type Standing = unclaimed | here | elsewhere

pub var standing = Standing.unclaimed

// Takes the hill from any tab that has it, and holds it until another tab does the same.
pub action take_over() {
  skip if running

  _ = await navigator.locks.request("hill", LockOptions(steal: true), _ => {
    @standing = :here
    await until false
  }) catch failure {
    // A browser that allows the page no locks allows it no storage, so there's no save to harm.
    @standing = if failure.name == "AbortError" { :elsewhere } else { :here }
    return
  }
}
