#!/usr/bin/env perl
# Checks that dpkg's own parser finds the same meaning in a file before and after tidying. It tries
# the example, dpkg's list of installed packages, every spacing of a dependency and every line that
# could pass for a blank one, or else the files that are its arguments.
use strict;
use warnings;
use FindBin;
use lib $FindBin::Bin;
use Helpers qw(for_each_copy save skip);

eval { require Dpkg::Control::HashCore; require Dpkg::Deps; 1 }
    or skip("dpkg's Perl modules aren't installed");

my $list_field = qr/^(?:(?:Pre-)?Depends|Recommends|Suggests|Enhances|Breaks|Conflicts|Replaces
    |Provides|(?:Static-)?Built-Using|Build-(?:Depends|Conflicts)(?:-Arch|-Indep)?)$/xi;

# The groups in any order, each with its alternatives in their own order.
sub list_meaning {
    my ($value) = @_;
    $value =~ s/\$\{([-:\w]+)\}/'0' . unpack('H*', $1)/ge;
    my $list = Dpkg::Deps::deps_parse($value, build_dep => 1) // die "can't parse $value\n";
    return join ', ', sort map { $_->output } $list->get_deps;
}

# Takes a path, or a reference to a text.
sub meaning {
    my ($source) = @_;
    open my $handle, '<', $source or die "$source: $!\n";
    my $text = '';
    while ((my $stanza = Dpkg::Control::HashCore->new)->parse($handle, 'input')) {
        for my $name (keys %$stanza) {
            my $value = $stanza->{$name};
            $text .= "$name=" . ($name =~ $list_field ? list_meaning($value) : $value) . "\n";
        }
        $text .= "\n";
    }
    return $text;
}

# Puts each kind of gap between each two characters of a list, and keeps the results that the
# program accepts. It has to accept any whitespace where the sample has a space.
sub respaced_lists {
    my $sample = 'z:any ( >= 1:2-3 ) [ !x !y ] < !p q > < r > | b ( << 2 ) < s > , a [ x ] , c';
    my $accepted = '';
    for my $at (1 .. length($sample) - 1) {
        my ($left, $right) = (substr($sample, 0, $at), substr($sample, $at));
        my $had_space = $right =~ s/^ //;
        for my $gap ('', ' ', "\t", "\n ") {
            my $stanza = "Build-Depends: $left$gap$right\n\n";
            open my $program, '|-', '"$PROGRAM" > /dev/null 2>&1' or die "can't run it: $!\n";
            print $program $stanza;
            if (close $program) {
                $accepted .= $stanza;
            } elsif ($? >> 8 != 1 or ($had_space and $gap ne '')) {
                die "status $? for $stanza";
            }
        }
    }
    return $accepted;
}

# Puts each byte on a line in a description, alone or among spaces. If the program accepts that,
# dpkg has to find no mistake either, and the same stanzas.
sub check_false_blanks {
    for my $line (map { ($_, " $_", "\t$_ $_") } map { chr } 0 .. 32, 127, 0x85, 0xa0) {
        my $text = "Package: a\nDescription: x\n y\n$line\nSection: z\n";
        save('false_blank', $text);

        my $copy = `"\$PROGRAM" false_blank 2> /dev/null`;
        next if $? >> 8 == 1;
        open my $handle, '<', \$text or die "$!\n";
        my $stanzas = 0;
        $stanzas++ while Dpkg::Control::HashCore->new->parse($handle, 'input');
        $stanzas == split /\n\n/, $copy
            or die 'dpkg finds other stanzas around the bytes ', unpack('H*', $line), "\n";
    }
}

my @files = @ARGV ? @ARGV : ("$FindBin::Bin/../example/control");
if (not @ARGV) {
    check_false_blanks();
    system('dpkg-query --status > installed') == 0 or die "dpkg-query failed\n";
    save('respaced', respaced_lists());
    push @files, 'installed', 'respaced';
}

for my $file (@files) {
    my $meaning = meaning($file);
    for_each_copy($file, sub {
        my ($copy, $style) = @_;
        meaning(\$copy) eq $meaning or die "the $style copy of $file means something else\n";
    });
}
