// Cuts random windows of one size from many long sources, avoiding their unusable stretches.

pub module

import ./core/source as sources

pub type Span = sources.Span
pub type Source = sources.Source
pub type Flaw = sources.Flaw
