// The state of a lease's morning. It follows the saved lease, whichever tab changes that.
import ./rules/layout { Layout }
import ./saved

pub live layout: Layout? = saved.lease.map(lease => lease.layout())
