# What the Perl scripts in this folder share.
package Helpers;
use strict;
use warnings;
use Exporter 'import';

our @EXPORT_OK = qw(for_each_copy save skip);

# Ends a script that can't run on this machine.
sub skip {
    my ($reason) = @_;
    save($ENV{SKIP_FILE} // die("$reason\n"), "$reason\n");
    exit 0;
}

sub save {
    my ($path, $text) = @_;
    open my $file, '>', $path or die "$path: $!\n";
    print $file $text;
    close $file or die "$path: $!\n";
}

# Returns what the program prints, and dies if it fails.
sub copy_of {
    my @arguments = @_;
    open my $output, '-|', $ENV{PROGRAM}, @arguments or die "can't run the program: $!\n";
    my $copy = do { local $/; <$output> };
    close $output or die "@arguments was refused\n";
    return $copy;
}

# Calls $check with a file's copy in each style, and that style's name. Both copies are made first,
# so $check may overwrite the file.
sub for_each_copy {
    my ($path, $check) = @_;
    my %copies = (compact => copy_of($path), tall => copy_of('--tall', $path));
    $check->($copies{$_}, $_) for sort keys %copies;
}

1;
